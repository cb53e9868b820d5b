# A plain 14-inch head, driven off center.
circle 356
drive 125 50
