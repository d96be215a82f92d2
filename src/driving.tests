fn at(latitude: Latitude, longitude: Longitude) -> Place { Place { latitude, longitude } }

// London is 344 km from Paris.
expect minutes(at(51.5074, -0.1278), at(48.8566, 2.3522), 60) == 5 + 344
expect minutes(at(40.0, -75.0), at(40.0, -75.0), 30) == 5
expect minutes(at(0.0, 179.99), at(0.0, -179.99), 30) == 5 + 5
expect minutes(at(90.0, 0.0), at(-90.0, 180.0), 1) == 5 + 1_200_906

test "a drive takes as long each way, and a detour is never quicker" (
  a: Place,
  b: Place,
  c: Place,
  speed: Speed,
) {
  expect minutes(a, b, speed) == minutes(b, a, speed)
  expect minutes(a, c, speed) <= minutes(a, b, speed) + minutes(b, c, speed)
}
