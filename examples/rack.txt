wood White oak 19x57
1 x 1610
2 x 940
1 x 725
1 x 410

wood Maple 19x38
1 x 1330
1 x 780
2 x 530

wood Walnut trim
1 x 1250
1 x 660

wood Cherry 19x57
1 x 1800
