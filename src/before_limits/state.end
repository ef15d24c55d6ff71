
2436809220 69919 13 2 4989
