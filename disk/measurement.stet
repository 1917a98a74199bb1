// A reading is one of the measurements in the meter's list. The drive shows them in the files that
// it computes, which are single files and sheets.

import time

// A color in CIELAB. Its three numbers are in hundredths, so a lightness of 5231 is an L* of 52.31.
pub data Measurement { sample: u32, taken_at: time.UnixSeconds, lightness: u16, a: i16, b: i16 }
