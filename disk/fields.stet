// Writes the numbers and times in the computed files and in their names, without allocating.

import time

// Each of these writes a field at `at`, with the separator that follows it, and returns its end.

pub fn put_time(edit out: [u8], at: Size, taken_at: time.UnixSeconds) -> Size {
  proved require at + 21 <= out.size

  date = time.date(taken_at.moment())
  clock = time.time_of_day(taken_at.moment())
  var end = put_digits(edit out, at, u32(date.year), 4, '-')
  end = put_digits(edit out, end, u32(date.month), 2, '-')
  end = put_digits(edit out, end, u32(date.day), 2, 'T')
  end = put_digits(edit out, end, u32(clock.hour), 2, ':')
  end = put_digits(edit out, end, u32(clock.minute), 2, ':')
  end = put_digits(edit out, end, u32(clock.second), 2, 'Z')
  out[end] = ','
  end + 1
}

pub fn put_hundredths(edit out: [u8], at: Size, hundredths: i32, separator: u8) -> Size {
  proved require at + hundredths_width(hundredths) < out.size

  var end = at
  if hundredths < 0 {
    out[end] = '-'
    end += 1
  }

  magnitude = u32(Int(hundredths).abs())
  end = put_number(edit out, end, magnitude / 100, '.')
  put_digits(edit out, end, magnitude % 100, 2, separator)
}

pub fn put_number(edit out: [u8], at: Size, number: u32, separator: u8) -> Size {
  proved require at + digit_count(number) < out.size

  put_digits(edit out, at, number, digit_count(number), separator)
}

pub inline fn put_digits(
  edit out: [u8],
  at: Size,
  number: u32,
  width: Size,
  separator: u8,
) -> Size {
  proved require at + width < out.size

  var rest = number
  for place in reverse 0..width {
    out[at + place] = '0' + u8(rest % 10)
    rest /= 10
  }

  out[at + width] = separator
  at + width + 1
}

pub fn hundredths_width(hundredths: i32) -> Size {
  Int(hundredths < 0) + digit_count(u32(Int(hundredths).abs()) / 100) + ".00".size
}

pub table digit_count(number: u32) -> Size {
  0..=9                     => 1
  10..=99                   => 2
  100..=999                 => 3
  1_000..=9_999             => 4
  10_000..=99_999           => 5
  100_000..=999_999         => 6
  1_000_000..=9_999_999     => 7
  10_000_000..=99_999_999   => 8
  100_000_000..=999_999_999 => 9
  else                      => 10
}
