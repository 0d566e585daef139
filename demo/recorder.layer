# It only works with the old codec, so it can't share a desktop with the softphone.
file 3.0 Program Files\Recorder\record.exe
file 1.1 Program Files\Common Files\Audio\opus.dll

need 1.1 Program Files\Common Files\Audio\opus.dll
