
3427837903 7646 16 2 4383
