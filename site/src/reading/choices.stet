// Finds another choice of time, such as the 30 of "hold 20 min, or 30 for large pots".
