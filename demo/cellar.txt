DESIGN cellar 60m 5m
diary
portrait
clock needs diary
safe needs clock and portrait
vent needs portrait
door needs safe or vent and clock  # The last puzzle is the exit.
.
