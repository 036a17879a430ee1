title Hilltop double bus

source      Grid
line        L1
bus         Main Reserve
breaker     IN COUPLER F1
isolator    M1 M2 M3 R1 R2 R3
ground      GM GR
customer    Foundry

open COUPLER R1 R2 GM GR

rule isolate and ground Main for work
rule keep Foundry supplied
rule isolate before grounding
rule move R1 only when COUPLER is closed
rule move R2 only when COUPLER is closed

diagram
            [GM]-+---[Main]---+--------------+
                 |            [M3]           |
                 [M1]         |              [M2]
[Grid]-[L1]-[IN]-+            [COUPLER]      +-[F1]-[Foundry]
                 [R1]         |              [R2]
                 |            [R3]           |
            [GR]-+-[Reserve]--+--------------+
