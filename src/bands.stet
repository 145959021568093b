// The amateur bands that have repeaters, and the offsets that are allowed on each. These are the
// usual ones in the United States.

const khz = 1_000
const mhz = 1_000_000

// The radio spectrum ends at 3 THz.
pub type Hertz = Int where 1 <= it <= 3_000_000_000_000

// What's added to a repeater's output to get its input, in hertz.
pub type Offset = Int where -3_000_000_000_000 <= it <= 3_000_000_000_000

pub table Band   | label: Str | low_hz: Hertz | high_hz: Hertz {
  ten_meters     | "10m"      | 28 * mhz      | 29_700 * khz
  six_meters     | "6m"       | 50 * mhz      | 54 * mhz
  two_meters     | "2m"       | 144 * mhz     | 148 * mhz
  meters_1_25    | "1.25m"    | 222 * mhz     | 225 * mhz
  centimeters_70 | "70cm"     | 420 * mhz     | 450 * mhz
  centimeters_33 | "33cm"     | 902 * mhz     | 928 * mhz
  centimeters_23 | "23cm"     | 1_240 * mhz   | 1_300 * mhz
}

pub table Band.allows(self, offset_hz: Int) -> Bool {
  :ten_meters     | -100_000                             => true
  :six_meters     | -500_000 or -1_000_000 or -1_700_000 => true
  :two_meters     | -600_000 or 600_000                  => true
  :meters_1_25    | -1_600_000                           => true
  :centimeters_70 | -5_000_000 or 5_000_000              => true
  :centimeters_33 | -12_000_000 or -25_000_000           => true
  :centimeters_23 | -12_000_000 or -20_000_000           => true
  _               | _                                    => false
}

pub fn Band.has(self, hz: Int) -> Bool { @low_hz <= hz <= @high_hz }

// Returns the band that a frequency is in. The claim also shows that no two bands overlap.
pub fn band_of(hz: Int) -> Band? {
  claim every band: Band { (result == band) == (band.low_hz <= hz <= band.high_hz) }

  Band.all.first_where(band => band.has(hz))
}

// A link may be in any of the bands, or among the microwave links above them.
pub fn allows_a_link(hz: Int) -> Bool { band_of(hz) is not none or hz > 1_300 * mhz }
