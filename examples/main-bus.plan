# Move everything to the reserve bus, and take the main bus out of service.
close COUPLER
close R1
close R2
open M1
open M2
open COUPLER
open M3
close GM

return
open GM
close M3
close COUPLER
close M1
close M2
open R1
open R2
open COUPLER
