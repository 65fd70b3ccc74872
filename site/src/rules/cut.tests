expect [-40.0, 2.4, 2.6, 44.0, 179.0, 260.0].map(nearest_lift) == [0, 0, 5, 45, 180, 180]
