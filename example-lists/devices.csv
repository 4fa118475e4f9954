volume,device,read_back
Media,RAID,
Tape,LTO,yes
Shuttle,SSD 1,
Spare,SSD 2,
