# A kidney-shaped head, with a blob of putty on its smaller lobe.
curve -220 20
curve -160 135
curve -30 150
curve 120 140
curve 215 50
curve 195 -70
curve 105 -95
curve 20 -45
curve -70 -110
curve -175 -95

weight 130 10 1.5 40
drive -150 -45
