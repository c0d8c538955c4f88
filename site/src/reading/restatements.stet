// Finds an amount that is given again in the other scale.
