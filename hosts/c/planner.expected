Balanced in 8 cycles
Over the top: clear
  worst headwind 10.4 m/s, after 1783 m
  worst downdraft 2.7 m/s, after 1630 m
Straight: enters terrain at (1500, 2000, 1500)
  worst headwind 7.7 m/s, after 0 m
  worst downdraft 2.5 m/s, after 1150 m
Around the north: leaves the grid at (4533, 4000, 1500)
  worst headwind 8.4 m/s, after 1695 m
  worst downdraft 1.0 m/s, after 1582 m
A low corridor: enters terrain at (2070, 2025, 1807)
  leg 0 has a clearance of 0.0 m, after 0 m
  leg 1 has a clearance of -1.0 m, after 1872 m
  leg 2 has a clearance of 8.8 m, after 2084 m
40 m higher over the top: clear
  leg 0 has a clearance of 0.0 m, after 0 m
    worst headwind 0.0, crosswind 7.7 and downdraft 0.0 m/s
  leg 1 has a clearance of 36.2 m, after 1879 m
    worst headwind 11.1, crosswind 0.4 and downdraft 3.0 m/s
  leg 2 has a clearance of 47.9 m, after 2092 m
    worst headwind 10.4, crosswind 0.3 and downdraft 0.2 m/s
