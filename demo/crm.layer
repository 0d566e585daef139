file 9.1   Program Files\CRM\crm.exe
file 14.29 Windows\System32\msvcp140.dll
file crm   Windows\System32\drivers\etc\hosts
file 9.1   Users\Public\Desktop\CRM.lnk

need crm   Windows\System32\drivers\etc\hosts
