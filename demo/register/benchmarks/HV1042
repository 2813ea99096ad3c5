HV1042 RVD2011 2018-03-02 9870215 1500 -41250 900
