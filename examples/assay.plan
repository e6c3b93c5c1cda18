# Fills a plate, while spare lids pile up between it and the tips. Lengths are in millimeters.
margin 5

#    name x   y width  depth
slot A1   0   0 127.76 85.48
slot A2   140 0 127.76 85.48
slot A3   280 0 127.76 85.48
labware tips  A1 64.5
labware plate A3 14.4

start 60 40 70
pick tips
move 340 40 70
dispense plate

lid A2 24
lid A2 24
lid A2 24
move 60 40 70  # This was clear before the lids were there.
pick tips

remove_lids A2
move 340 40 70  # Now it's clear again.
dispense plate
