# The base image.
file 22621 Windows\explorer.exe
file 22621 Windows\System32\kernel32.dll
file 14.20 Windows\System32\msvcp140.dll
file 10.0  Windows\System32\winmm.dll
file stock Windows\System32\drivers\etc\hosts
file 11.0  Program Files\Internet Explorer\iexplore.exe
file 11.0  Program Files\Internet Explorer\ieproxy.dll
folder     Users\Public\Desktop
