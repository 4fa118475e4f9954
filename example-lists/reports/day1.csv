clip,card
A001C001,A001
