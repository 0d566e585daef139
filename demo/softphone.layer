file 5.2   Program Files\Softphone\phone.exe
file 1.4   Program Files\Common Files\Audio\opus.dll
file 14.38 Windows\System32\msvcp140.dll
file 5.2   Users\Public\Desktop\Softphone.lnk

need 1.4   Program Files\Common Files\Audio\opus.dll
need 14.38 Windows\System32\msvcp140.dll
