# Gallery Story Reshuffle

Simulated museum kiosks share out a dead screen's chapters among the survivors.
