file 14.38 Windows\System32\msvcp140.dll
file 14.38 Windows\System32\vcruntime140.dll
