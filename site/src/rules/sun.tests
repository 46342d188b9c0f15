import ./dates { day_of, minute_of, time_of }

// The expected figures are an almanac's, for 52° north and without refraction.

test "the sun's declination follows the almanac through the year" {
  (date, degrees) = each(
    ("1 January", -23.0),
    ("2 February", -16.8),
    ("20 March", -0.1),
    ("1 May", 15.1),
    ("21 June", 23.44),
    ("1 August", 18.0),
    ("23 September", -0.1),
    ("1 November", -14.4),
    ("21 December", -23.44),
  )
  expect declination(day_of(date)).to_degrees().is_near(degrees, 0.25)
}

test "the noon sun is high in June and low in December" {
  expect altitude(time_of("21 June", "12:00")).is_near(61.44, 0.05)
  expect altitude(time_of("21 December", "12:00")).is_near(14.56, 0.05)
}

test "at the equinox the sun rises in the east, passes south and sets in the west" {
  expect direction(time_of("20 March", "6:00")).x > 0.999
  expect (direction(time_of("20 March", "12:00")) - point(0.0, -0.788, 0.616)).length() < 0.01
  expect direction(time_of("20 March", "18:00")).x < -0.999
}

expect daylight(day_of("21 June")) == (minute_of("3:45"), minute_of("20:15"))
expect daylight(day_of("21 December")) == (minute_of("8:15"), minute_of("15:45"))

test "the sun is up from sunrise to sunset" (time: Time) {
  (sunrise, sunset) = daylight(time.day)
  if time.minute == sunrise or time.minute == sunset { return }
  expect is_up(time) == (sunrise < time.minute < sunset)
}

test "the hour can be read back from the sun" (time: Time) {
  expect direction(time).length().is_near(1.0, 1e-9)
  expect minute_nearest(direction(time)) == time.minute
}

// Spencer's series for the declination, which shares nothing with `declination`. It's fitted to a
// year whose equinoxes fall about a day later, which is worth up to half a degree.
fn by_series(day: Day) -> F64 {
  year = tau * F64(day) / 365.0
  0.006918
    - 0.399912 * year.cos()
    + 0.070257 * year.sin()
    - 0.006758 * (2.0 * year).cos()
    + 0.000907 * (2.0 * year).sin()
    - 0.002697 * (3.0 * year).cos()
    + 0.00148 * (3.0 * year).sin()
}

test "on every day, the declination agrees with another formula" {
  day = each(0..365)
  expect declination(day).to_degrees().is_near(by_series(day).to_degrees(), 0.5)
}

test "all day the sun keeps its distance from the pole, and goes west round it at 15° an hour" (
  time: Time,
) {
  pole = point(0.0, 52.0.to_radians().cos(), 52.0.to_radians().sin())
  (now, at_noon) = (direction(time), direction(Time { ..time, minute: 720 }))
  expect at_noon.x == 0.0 and now.dot(pole).is_near(declination(time.day).sin(), 1e-9)
  (from, to) = (at_noon.cross(pole), now.cross(pole))
  turned = to.cross(from).dot(pole).atan2(to.dot(from))
  expect (turned - (F64(time.minute - 720) / 4.0).to_radians()).cos() > 1.0 - 1e-12
}
