
3063814078 16605 7 2 5425
