# The tabla, with its tension and its two layers of paste left for the command to choose.
circle 140
skin 250
tension 2000..6000
weight 0 0 0..5 70
weight 0 0 0..5 50
drive 40 15
