// The light outside at each minute of the day.
import math { pi }
import ../day/errands { at }

// It's 0 in full daylight and 1 in the dead of night.
pub fn darkness(minute: F64) -> F64 {
  dusk = (minute - F64(at(19, 0))) / 120.0
  dawn = (F64(at(7, 15)) - minute) / 120.0
  min(dusk, dawn).clamp(0.0, 1.0)
}

// The red, green and blue of the sky, which passes through a rosy glow on its way to night.
pub fn sky(minute: F64) -> (Int, Int, Int) {
  dark = darkness(minute)
  glow = (dark * pi).sin()
  (
    channel(205.0, 36.0, dark, 105.0 * glow),
    channel(229.0, 43.0, dark, 18.0 * glow),
    channel(236.0, 84.0, dark, -12.0 * glow),
  )
}

fn channel(by_day: F64, by_night: F64, dark: F64, tint: F64) -> Int {
  (by_day + (by_night - by_day) * dark + tint).round().to_int_clamped(0, 255)
}

expect [at(18, 0), at(20, 0), at(2, 0), at(6, 15), at(12, 0)].map(minute => darkness(F64(minute)))
  == [0.0, 0.5, 1.0, 0.5, 0.0]
