{"type": "FeatureCollection", "features": [
  {"type": "Feature", "properties": {"name": "Northmoor"},
   "geometry": {"type": "Polygon", "coordinates": [[[0, 10], [24, 14], [22, 18], [12, 19], [3, 17], [0, 10]], [[6, 13], [9, 13.5], [9.5, 16], [6.5, 16], [6, 13]], [[16, 15], [19, 15], [19, 17], [16.5, 17], [16, 15]]]}},
  {"type": "Feature", "properties": {"name": "Abbey"},
   "geometry": {"type": "Polygon", "coordinates": [[[6, 13], [9, 13.5], [9.5, 16], [6.5, 16], [6, 13]]]}},
  {"type": "Feature", "properties": {"name": "Westfield"},
   "geometry": {"type": "Polygon", "coordinates": [[[1, 5], [7, 6], [6, 11], [0, 10], [1, 5]]]}},
  {"type": "Feature", "properties": {"name": "Midtown"},
   "geometry": {"type": "Polygon", "coordinates": [[[7, 6], [14, 6], [15, 12.5], [6, 11], [7, 6]]]}},
  {"type": "Feature", "properties": {"name": "Eastgate"},
   "geometry": {"type": "Polygon", "coordinates": [[[14, 6], [23, 7], [21, 13.5], [15, 12.5], [14, 6]]]}},
  {"type": "Feature", "properties": {"name": "Southbank"},
   "geometry": {"type": "Polygon", "coordinates": [[[3, 0], [8, 1], [7, 6], [1, 5], [3, 0]]]}},
  {"type": "Feature", "properties": {"name": "Old Mill"},
   "geometry": {"type": "Polygon", "coordinates": [[[8, 1], [13, 0], [14, 3], [11, 4], [11, 6], [7, 6], [8, 1]]]}},
  {"type": "Feature", "properties": {"name": "Harbor"},
   "geometry": {"type": "MultiPolygon", "coordinates": [[[[13, 0], [21, 2], [23, 7], [14, 6], [13, 6], [15, 5], [14, 3], [13, 0]]], [[[16, 15], [19, 15], [19, 17], [16.5, 17], [16, 15]]], [[[24, 1], [27, 2], [27, 4], [24.5, 4], [24, 1]]]]}}
]}
