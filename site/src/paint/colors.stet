// The colors of the glass, and of the sky through the day.
import vectors { Vec3 }
import ../rules/calendar { Time }
import ../rules/glass { Tint }
import ../rules/sun

// Red, green and blue, from 0 to 1.
pub type Color = Vec3<F64>

pub fn hex(code: Int) -> Color {
  Vec3 { x: F64(code >> 16), y: F64((code >> 8) & 255), z: F64(code & 255) } / 255.0
}

pub fn css(color: Color, opacity: F64 = 1.0) -> Text {
  "rgba({channel(color.x)},{channel(color.y)},{channel(color.z)},{opacity})"
}

fn channel(level: F64) -> Int { (level * 255.0).to_int_clamped(0, 255) }

pub table of_tint(tint: Tint) -> Color {
  :red    => hex(0xff1410)
  :blue   => hex(0x1c98ff)
  :green  => hex(0x4df05a)
  :gold   => hex(0xffd93a)
  :violet => hex(0xc964ff)
  :amber  => hex(0xff9a1f)
  :silver => hex(0xe2f0ff)
  :night  => hex(0x0c1645)
  :wine   => hex(0x3c0a1c)
  :moss   => hex(0x268c3c)
  :honey  => hex(0xc87c14)
  :sea    => hex(0x1266b8)
  :rose   => hex(0xb02454)
  :lilac  => hex(0x6d52b0)
  :straw  => hex(0xb8a458)
  :air    => hex(0xd2c6a6)
  :lead   => hex(0x000000)
}

// `ambient` is the light in the shade, and `daylight` runs from 0 at night to 1 by day.
pub data Sky { overhead: Color, horizon: Color, ambient: Color, sunlight: Color, daylight: F64 }

fn sky(overhead: Int, horizon: Int, ambient: Int, sunlight: Int, daylight: F64) -> Sky {
  Sky {
    overhead: hex(overhead),
    horizon: hex(horizon),
    ambient: hex(ambient),
    sunlight: hex(sunlight),
    daylight,
  }
}

// The sky for some heights of the sun, in degrees.
const skies: List<(F64, Sky)> = [
  (-14.0, sky(0x0a1230, 0x1a2850, 0x323d66, 0x000000, 0.0)),
  (-5.0, sky(0x28356e, 0xb0607a, 0x3c3d66, 0x000000, 0.2)),
  (0.0, sky(0x5668a8, 0xff9a58, 0x494464, 0x401400, 0.55)),
  (4.0, sky(0x7b9bd0, 0xffc98a, 0x4d4a66, 0xffd2a4, 0.85)),
  (16.0, sky(0x7fb2ea, 0xe6eff2, 0x4b536c, 0xfffaf0, 1.0)),
]

pub fn sky_at(time: Time) -> Sky {
  altitude = sun.altitude(time)
  next = skies.partition_point(entry => entry.0 < altitude).clamp(1, skies.size - 1)
  ((low, from), (high, to)) = (skies[next - 1], skies[next])
  share = ((altitude - low) / (high - low)).clamp(0.0, 1.0)
  Sky {
    overhead: from.overhead.mix(to.overhead, share),
    horizon: from.horizon.mix(to.horizon, share),
    ambient: from.ambient.mix(to.ambient, share),
    sunlight: from.sunlight.mix(to.sunlight, share),
    daylight: from.daylight + (to.daylight - from.daylight) * share,
  }
}
