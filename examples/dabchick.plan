# The narrowboat Dabchick, whose lights run from a 12 V battery.
box panel saloon door bed bow

supply in panel unearthed
power 12 fuse 10

cable A from panel  to saloon length 3
cable B from saloon to door   length 4  cores 3 size 1.5
cable C from saloon to bed    length 5  cores 3 size 1.5
cable D from saloon to bow    length 12 cores 2 size 1

switch door in door
switch bed  in bed
switch helm in panel

lamp saloon in saloon by door bed
lamp tunnel in bow    by helm

watts saloon 15
watts tunnel 21
