# Take T1 out for maintenance, and keep every customer supplied.
# There's no return section, so the return to service is these steps backward.

close TIE   # T2 takes a share of BusA's load
open CB2    # and now all of it
open CB1
open D2
open D1
close G1
close G2
