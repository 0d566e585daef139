file 2.7  Program Files\Billing\portal.hta
file 11.0 Program Files\Internet Explorer\ieproxy.dll

need 11.0 Program Files\Internet Explorer\ieproxy.dll
