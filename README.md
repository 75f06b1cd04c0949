# Lanterns in a Shifting Cave
A shared terminal cave game where each player's light is a set of real file locks, and passages can shift only in the dark.
