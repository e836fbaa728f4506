// Keeps a design's flashes from costing the rest of its day.
