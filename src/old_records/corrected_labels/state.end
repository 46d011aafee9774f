
2315557166 8419 14 2 4584
