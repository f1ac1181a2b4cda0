8 districts, 13 pairs of neighbors, 4 colors

Neighbors, with the length of each shared border:
  Abbey      color 1  Northmoor (11.6323)
  Eastgate   color 1  Harbor (9.05539), Midtown (6.57647), Northmoor (6.08276)
  Harbor     color 3  Eastgate (9.05539), Midtown (1), Northmoor (9.56155), Old Mill (3.16228)
  Midtown    color 7  Eastgate (6.57647), Harbor (1), Northmoor (9.12414), Old Mill (4), Westfield (5.09902)
  Northmoor  color 2  Abbey (11.6323), Eastgate (6.08276), Harbor (9.56155), Midtown (9.12414), Westfield (6.08276)
  Old Mill   color 2  Harbor (3.16228), Midtown (4), Southbank (5.09902)
  Southbank  color 3  Old Mill (5.09902), Westfield (6.08276)
  Westfield  color 1  Midtown (5.09902), Northmoor (6.08276), Southbank (6.08276)

Touching only at corners:
  Midtown and Southbank   at (7, 6)
  Old Mill and Westfield  at (7, 6)

Surrounded by another district:
  Abbey  inside Northmoor

Districts with detached pieces:
  Harbor  main      area 42    at (13, 0)
  Harbor  detached  area 6.75  at (24, 1)
  Harbor  detached  area 5.5   at (16, 15)  inside Northmoor

Gaps that no district covers:
  area 8.5  at (11, 4)  beside Harbor, Midtown, Old Mill
