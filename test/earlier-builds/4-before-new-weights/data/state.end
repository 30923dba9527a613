
2567434581 97592 15 2 4672
