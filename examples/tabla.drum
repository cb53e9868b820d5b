# Layers of tuning paste pull a round drum's overtones toward whole multiples of the lowest pitch.
circle 140
skin 250
tension 3300
weight 0 0 2.6 70
weight 0 0 1.6 50
drive 40 15
