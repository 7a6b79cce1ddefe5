# outlines

Traces the exact borders of every region in a grid of labels, and paints them back without loss.
