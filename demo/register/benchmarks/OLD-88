OLD-88 RVD1988 1991-07-01 15002100 8000 -9800 1200
