blade 3
wood Oak
stock 2440
2 x 715 Door stile
2 x 353 Door rail
grain Drawer fronts
  1 x 450 Left
  1 x 450 Right
end
