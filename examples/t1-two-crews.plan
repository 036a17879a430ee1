# Two crews work on T1, each under its own permit. The grounds stay on until both have finished.
# Move "cancel P2" one step later to see the second crew's permit stop a step.

close TIE
open CB2
open CB1
open D2
open D1
close G1
close G2
issue P1 on T1   # the tap changer crew
issue P2 on T1   # the painters
cancel P1

return
cancel P2
open G2
open G1
close D1
close D2
close CB1
close CB2
open TIE
