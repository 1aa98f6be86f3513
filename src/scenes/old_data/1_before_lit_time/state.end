
729312431 6493 10 2 4038
