
4157906158 7023 11 2 4584
