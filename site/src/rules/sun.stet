// Where the sun stands over the chapel.
import math { tau }
import ./calendar { Day, Minute, Time, days_in_year, minutes_in_day }
import ./space { Point, point }

const latitude = 52.0.to_radians()
const axial_tilt = 23.44.to_radians()
const noon = 720

// How far north of the equator the sun is, in radians.
fn declination(day: Day) -> F64 {
  orbit = tau * F64(day) / F64(days_in_year)

  // The Earth moves fastest in early January, which puts the sun up to two degrees off its mean.
  lead = 1.915.to_radians() * (orbit - 2.5.to_radians()).sin()
  longitude = 280.6.to_radians() + orbit + lead
  (axial_tilt.sin() * longitude.sin()).asin()
}

// The unit vector that points at the sun.
pub fn direction(time: Time) -> Point {
  tilt = declination(time.day)
  hour_angle = tau * F64(time.minute - noon) / F64(minutes_in_day)
  toward_meridian = tilt.cos() * hour_angle.cos()
  point(
    -tilt.cos() * hour_angle.sin(),
    latitude.cos() * tilt.sin() - latitude.sin() * toward_meridian,
    latitude.sin() * tilt.sin() + latitude.cos() * toward_meridian,
  )
}

pub fn is_up(time: Time) -> Bool { direction(time).z > 0.0 }

// The sun's height over the horizon, in degrees.
pub fn altitude(time: Time) -> F64 { direction(time).z.asin().to_degrees() }

// The minutes of sunrise and sunset.
pub fn daylight(day: Day) -> (Minute, Minute) {
  half_day = (-latitude.tan() * declination(day).tan()).acos()
  (minute_at(-half_day), minute_at(half_day))
}

// The minute at which the sun comes closest to a direction. By a sundial, it's the same every day.
pub fn minute_nearest(toward: Point) -> Minute {
  minute_at((-toward.x).atan2(toward.z * latitude.cos() - toward.y * latitude.sin()))
}

fn minute_at(hour_angle: F64) -> Minute {
  from_noon = (hour_angle / tau * F64(minutes_in_day)).round()
  calendar.wrap_minute(noon + from_noon.to_int_clamped(-noon, noon))
}
