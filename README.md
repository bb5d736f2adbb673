# Effort map

Draws the pages of a switch-operated speech board in rings, by the effort needed to reach them.
