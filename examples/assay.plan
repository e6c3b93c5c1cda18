# Fills a plate, and takes the tips back over a pile of lids. Lengths are in millimeters.
margin 5
head 4.5 4.5 36 36  # Without its size, the head would be checked as one point.
ceiling 200

#    name x   y width  depth
slot A1   0   0 127.76 85.48
slot A2   140 0 127.76 85.48
slot A3   280 0 127.76 85.48
labware tips  A1 64.5
labware plate A3 14.4

start 60 40 120
pick tips 50  # Without their length, the tips wouldn't be checked at all.
move 340 40 120
dispense plate

lid A2 24
lid A2 24
lid A2 24
move 340 40 130  # The head has to rise to clear the lids.
move 60 40 130
drop tips
