// The expected figures are an almanac's, for 52° north and without refraction.

test "the sun's declination follows the almanac through the year" {
  (day, degrees) = each(
    (0, -23.0),
    (32, -16.8),
    (78, -0.1),
    (120, 15.1),
    (171, 23.44),
    (212, 18.0),
    (265, -0.1),
    (304, -14.4),
    (354, -23.44),
  )
  expect declination(day).to_degrees().is_near(degrees, 0.25)
}

test "the noon sun is high in June and low in December" {
  expect altitude(Time { day: 171, minute: 720 }).is_near(61.44, 0.05)
  expect altitude(Time { day: 354, minute: 720 }).is_near(14.56, 0.05)
}

test "at the equinox the sun rises in the east, passes south and sets in the west" {
  expect direction(Time { day: 78, minute: 360 }).x > 0.999
  expect (direction(Time { day: 78, minute: 720 }) - point(0.0, -0.788, 0.616)).length() < 0.01
  expect direction(Time { day: 78, minute: 1080 }).x < -0.999
}

expect daylight(171) == (3 * 60 + 45, 20 * 60 + 15)
expect daylight(354) == (8 * 60 + 15, 15 * 60 + 45)

test "the sun is up from sunrise to sunset" (time: Time) {
  (sunrise, sunset) = daylight(time.day)
  if time.minute == sunrise or time.minute == sunset { return }
  expect is_up(time) == (sunrise < time.minute < sunset)
}

test "the hour can be read back from the sun" (time: Time) {
  expect direction(time).length().is_near(1.0, 1e-9)
  expect minute_nearest(direction(time)) == time.minute
}
