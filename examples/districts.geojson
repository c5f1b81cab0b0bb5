{"type": "FeatureCollection", "features": [
  {"type": "Feature", "properties": {"name": "West"},
   "geometry": {"type": "Polygon", "coordinates": [
     [[0,0], [25,1], [50,0], [52,10], [49,20], [54,30], [51,40], [48,50], [50,60], [0,60], [1,30], [0,0]]]}},
  {"type": "Feature", "properties": {"name": "East"},
   "geometry": {"type": "Polygon", "coordinates": [
     [[50,0], [100,0], [104,30], [100,60], [50,60], [48,50], [51,40], [54,30], [49,20], [52,10], [50,0]],
     [[90,20], [101,30], [90,40], [89,30], [90,20]]]}},
  {"type": "Feature", "properties": {"name": "Abbey"},
   "geometry": {"type": "MultiPolygon", "coordinates": [
     [[[90,20], [101,30], [90,40], [89,30], [90,20]]],
     [[[110,10], [113,10], [113,13], [110,13], [110,10]]]]}},
  {"type": "Feature", "properties": {"name": "Millford"},
   "geometry": {"type": "Point", "coordinates": [52,30]}}
]}
