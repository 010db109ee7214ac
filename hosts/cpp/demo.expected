Waypoints, in radians:
  2.600  0.700  0.000  1.900  0.000  0.500  0.000
  1.818  0.190 -0.866  0.260  0.740  0.710  1.043
  1.679  0.013 -1.006  0.009  0.939  0.752  0.981
  1.507 -0.027 -1.095 -0.007  1.069  0.693  1.018
  0.786 -0.144 -1.308  0.224  1.414  0.606  1.023
 -0.400 -0.465 -0.893  1.163  1.668  1.095  0.393
 -0.785 -0.526 -0.697  1.516  1.756  1.282  0.101
 -0.849 -0.504 -0.638  1.577  1.731  1.321  0.035
  0.000  0.900  0.000  0.900  0.000  1.200  0.000
Tightest spot found: 20.2 mm, between waypoints 1 and 2, at
  1.792  0.157 -0.892  0.213  0.778  0.718  1.032
Length: 9.159, shortened from 13.564
Queries: 11667, of which 0 got no answer
