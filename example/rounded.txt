3 districts, 3 pairs of neighbors, 3 colors

Neighbors, with the length of each shared border:
  Hillside  color 2  Market (2.10819), Quay (1.05409)
  Market    color 1  Hillside (2.10819), Quay (0.666667)
  Quay      color 3  Hillside (1.05409), Market (0.666667)

Touching only at corners: none

Surrounded by another district: none

Districts with detached pieces: none

Gaps that no district covers: none

Adjusted within the tolerance:
  Hillside  by up to 3.16228e-07  at (2, 0.666667)
