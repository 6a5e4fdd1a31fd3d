# Monsoon Models in Lockstep
Runs separate ocean, river and atmosphere programs on one simulated clock, and rolls them all back
together when one goes wrong.
