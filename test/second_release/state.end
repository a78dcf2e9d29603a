
3266332438 19076 28 2 5631
