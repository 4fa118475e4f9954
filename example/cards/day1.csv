card,path,size,checksum
A001,CLIPS/A001C001.mov,8412330112,xxh64:fdd58a054451f37e
A001,CLIPS/A001C002.mov,5120774144,xxh64:39a0724a2f1f3358
A002,CLIPS/A002C001.mov,9730981888,xxh64:7a1dc405846de84e
A003,CLIPS/A002C001.mov,1204224000,xxh64:d955b7f264cecab7
B001,CLIP/C0001.MP4,2301990400,xxh64:194cf77b9072c445
B001,CLIP/C0002.MP4,1877213184,xxh64:1dd57c1909bec71e
