// One bird's flight from the release point to its loft.

// Half way round the earth, so no loft is further from any release point.
pub type Metres = Int where 1 <= it <= 20_040_000

pub data Flight { released: Moment, arrived: Moment, metres: Metres } where released < arrived

const micros_per_minute = 60_000_000

// The speed in millimetres a minute, to the nearest one. A half is rounded up.
fn Flight.speed(self) -> Int {
  spec micros = @arrived.micros() - @released.micros()
  spec excess = result * micros - @metres * 1_000 * 60_000_000

  claim -micros < 2 * excess <= micros
  claim result >= 0

  duration = @arrived - @released
  (@metres * 1_000).mul_div(micros_per_minute, duration.micros(), :half_up)
    else panic("even the longest flight in a microsecond fits")
}

// The speed in metres a minute, as race results give it.
pub fn Flight.speed_text(self) -> Text {
  speed = @speed()
  "{speed / 1_000}.{(speed % 1_000).zero_pad(3)}"
}
