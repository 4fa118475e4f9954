volume,device
Media,RAID
Mirror,RAID
Shuttle,SSD 1
