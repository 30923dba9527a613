
3040832547 7220 14 2 4382
