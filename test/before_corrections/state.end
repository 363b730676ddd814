
1476504294 9010 17 2 4484
