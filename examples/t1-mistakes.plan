# An exercise: all the right steps for T1, in the wrong order. Reorder them until the plan passes.
open CB2
close TIE
open D1
open CB1
close G1
open D2
close G2

return
open G1
close D1
close D2
close CB1
open G2
close CB2
open TIE
