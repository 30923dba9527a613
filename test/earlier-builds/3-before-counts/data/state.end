
3497397797 11180 13 2 4593
