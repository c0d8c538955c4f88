// Finds the times that only say how long something lasts.
