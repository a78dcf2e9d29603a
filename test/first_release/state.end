
2336317696 22208 38 2 5318
