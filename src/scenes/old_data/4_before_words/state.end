
545806197 7038 9 2 4524
