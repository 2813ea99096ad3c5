HV1041 RVD2011 2011-06-15 12345678 2000 -13690 550
