title Riverside 66/11 kV

source      North South
line        L1 L2
transformer T1 T2
bus         BusA BusB
breaker     CB1 CB2 CB3 CB4 TIE F1 F2 F3 F4
isolator    D1 D2 D3 D4 D5 D6
ground      G1 G2 G3 G4
customer    Hospital School Mill Village

# The switches that are open in normal service. All the others are closed.
open TIE G1 G2 G3 G4

diagram
       "66 kV"                              "11 kV"       +-[F1]-[Hospital]
[North]-[L1]-[D1]-[CB1]-+-[T1]-+-[CB2]-[D2]-[BusA]--------+-[F2]-[School]
                        [G1]   [G2]           +-[D5]-+
                                                     [TIE]
                        [G3]   [G4]           +-[D6]-+
[South]-[L2]-[D3]-[CB3]-+-[T2]-+-[CB4]-[D4]-[BusB]--------+-[F3]-[Mill]
                                                          +-[F4]-[Village]
