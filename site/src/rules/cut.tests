const aimed = [-40.0, 2.4, 2.6, 44.0, 47.6, 179.0, 260.0]

expect aimed.map(degrees => Hold.parallel.nearest_lift(degrees)) == [0, 0, 5, 45, 50, 180, 180]
expect aimed.map(degrees => Hold.traveling.nearest_lift(degrees)) == [45, 45, 45, 45, 50, 135, 135]

test "a cut that was saved without a hold is parallel" {
  expect json.decode<Cut>(`{"lift": 180, "tilt": -30, "guide_cm": 15}`).hold == :parallel
}

test "a saved traveling cut is read back only with a square line and a lift from 45° to 135°" {
  for (lift, tilt, is_read) in [
    (40, 0, false), (45, 0, true), (135, 0, true), (140, 0, false), (90, 5, false),
  ] {
    saved = json.fill(`{"hold": "traveling", "lift": ?, "tilt": ?}`, lift, tilt)
    expect (json.try_decode<Cut>(saved) is not none) == is_read
  }
}
