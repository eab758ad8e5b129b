
2432347510 14221 38 2 4299
