# T1 was taken out yesterday, and is still isolated and grounded. Put it back in service.

found closed TIE G1 G2
found open CB1 CB2 D1 D2

return
open G2
open G1
close D1
close D2
close CB1
close CB2
open TIE
