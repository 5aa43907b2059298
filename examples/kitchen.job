# A Shaker kitchen, with an island and a pantry.
blade 3
keep 300

wood White oak 19x57
stock 2440 3050
24 x 715 Base door stile
20 x 760 Wall door stile
4 x 1320 Pantry door stile
8 x 380 Bridge door stile
8 x 870 End panel stile
20 x 353 Door rail, 450 unit
16 x 303 Door rail, 400 unit
12 x 503 Door rail, 600 unit
8 x 203 Door rail, 300 unit
8 x 486 End panel rail
12 x 282 Drawer stile
12 x 803 Drawer rail
grain Island top rails
  1 x 503 Left
  1 x 803 Middle
  1 x 503 Right
end
grain Island bottom rails
  1 x 503 Left
  1 x 803 Middle
  1 x 503 Right
end

wood Maple 19x38
stock 2440
22 x 770 Base frame stile
16 x 812 Wall frame stile
4 x 2130 Pantry frame stile
21 x 374 Frame rail, 450 unit
14 x 524 Frame rail, 600 unit
12 x 724 Frame rail, 800 unit
10 x 824 Frame rail, 900 unit
9 x 224 Frame rail, 300 unit
8 x 140 Drawer divider

wood Walnut trim
stock 2440 3660
grain Crown, sink wall
  1 x 345 Left return
  1 x 2480 Front
  1 x 345 Right return
end
grain Crown, pantry
  1 x 620 Left return
  1 x 940 Front
  1 x 620 Right return
end
2 x 1210 Light rail
4 x 325 Light rail return
6 x 880 Scribe
2 x 2100 Island base
2 x 910 Island base end
