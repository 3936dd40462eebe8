Balanced in 8 cycles
Over the top: clear
  worst headwind 10.4 m/s, after 1783 m
  worst downdraft 2.7 m/s, after 1630 m
Straight: enters terrain at (1500, 2000, 1500)
  worst headwind 7.7 m/s, after 0 m
  worst downdraft 2.5 m/s, after 1150 m
Around the north: leaves the grid at (4533, 4000, 1500)
  worst headwind 8.4 m/s, after 1695 m
  worst downdraft 1.0 m/s, after 1582 m
