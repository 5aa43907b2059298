wood Oak
1 x 940
1 x 410
