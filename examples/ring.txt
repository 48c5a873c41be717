# Five switches in a ring. The cable across it has failed, so traffic has to go round.
switch a
switch b
switch c
switch d
switch e

host ann a:1
host bob b:1
host cy c:1
host di d:1
host ed e:1

cable a:2 b:3
cable b:2 c:3
cable c:2 d:3
cable d:2 e:3
cable e:2 a:3
cable a:4 c:4 failed
