clip,card,scene,take
A001C001,A001,4,1
A001C002,A001,4,2
A002C001,A002+A003,5,1
C0001,B001,4,1
C0002,B001,4,2
C0003,B001,5,1
