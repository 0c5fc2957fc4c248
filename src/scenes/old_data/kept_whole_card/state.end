
2188000424 6148 7 2 4344
