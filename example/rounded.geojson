{"type": "FeatureCollection", "features": [
  {"type": "Feature", "properties": {"name": "Hillside"},
   "geometry": {"type": "Polygon", "coordinates": [[[0, 0], [3, 1], [0, 1], [0, 0]]]}},
  {"type": "Feature", "properties": {"name": "Market"},
   "geometry": {"type": "Polygon", "coordinates": [[[0, 0], [2, 0], [2, 0.666667], [0, 0]]]}},
  {"type": "Feature", "properties": {"name": "Quay"},
   "geometry": {"type": "Polygon", "coordinates": [[[2, 0], [3, 0], [3, 1], [2, 0.666667], [2, 0]]]}}
]}
