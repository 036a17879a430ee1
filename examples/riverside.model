title Riverside 66/11 kV

source      North South
line        L1 L2
transformer T1 T2
bus         BusA BusB
breaker     CB1 CB2 CB3 CB4 TIE F1 F2 F3 F4
isolator    D1 D2 D3 D4 D5 D6
ground      G1 G2 G3 G4
customer    Hospital School Mill Village

# The switches that are open in normal service. All the others are closed.
open TIE G1 G2 G3 G4

rule isolate and ground T1 for work
rule keep all customers supplied
rule isolate before grounding
rule open CB1 only when CB2 is open     # or T1 is fed backward from the 11 kV side
rule close CB2 only when CB1 is closed
rule move D1 only when CB1 is open      # D1 can't switch even an unloaded transformer

diagram
       "66 kV"                              "11 kV"       +-[F1]-[Hospital]
[North]-[L1]-[D1]-[CB1]-+-[T1]-+-[CB2]-[D2]-[BusA]--------+-[F2]-[School]
                        [G1]   [G2]           +-[D5]-+
                                                     [TIE]
                        [G3]   [G4]           +-[D6]-+
[South]-[L2]-[D3]-[CB3]-+-[T2]-+-[CB4]-[D4]-[BusB]--------+-[F3]-[Mill]
                                                          +-[F4]-[Village]
