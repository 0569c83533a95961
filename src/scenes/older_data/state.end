
3815126321 3827 15 2 2490
