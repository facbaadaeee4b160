# The houseboat Kingfisher, from the stern to the bow.
box panel galley hatch saloon saloon-door passage cabin bedside

supply in panel

color feed brown
color return blue
color switched red
color link-a black
color link-b gray
color protective green/yellow

cable C1 from panel  to galley      cores 2+E length 3
cable C2 from galley to hatch       cores 4+E length 1.5
cable C3 from galley to saloon      cores 4+E length 4
cable C4 from saloon to saloon-door cores 4+E length 2
cable C5 from saloon to passage     cores 5+E length 3.5
cable C6 from passage to cabin      cores 2+E length 2.5
cable C7 from cabin  to bedside     length 2  # not bought yet

switch galley  in hatch
switch steps   in hatch
switch door    in saloon-door
switch passage in passage
switch cabin   in passage
switch bed     in bedside

lamp galley in galley by galley
lamp saloon in saloon by steps door passage
lamp cabin  in cabin  by cabin bed
