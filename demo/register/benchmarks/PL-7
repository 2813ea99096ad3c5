PL-7 RVD2011 2021-10-20 -1204330 3000 -68400 2100
