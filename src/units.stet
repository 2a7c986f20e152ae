// The trials count in whole milliseconds, bytes and bits per second, so nothing drifts. The limits
// are far beyond any real recording, and are only here to keep that arithmetic within 64 bits.

pub const max_millis = 1_000_000_000

pub type Millis = Int where 0 <= it <= max_millis
pub type Span = Int where 1 <= it <= max_millis  // A length of time that isn't empty.
pub type Latency = Int where 0 <= it <= 10_000   // In milliseconds.
pub type SegmentBytes = Int where 1 <= it <= 1_000_000_000_000
pub type Speed = Int where 0 <= it <= 100_000_000_000  // In bits per second.

// A number as it's written, to nine places. There's room for every time and speed that's allowed.
pub type Billionths = Int where 0 <= it <= 1_000_000_000_000_000_000

// A float can be just under the decimal that it stands for, and rounding it this finely gives back
// the digits of any time that's allowed.
pub fn read_billionths(text: Str) -> Billionths? {
  number = try text.to_float()
  if number < 0.0 { return none }
  Billionths.of(try (number * 1e9).round().to_int())
}

pub fn nearest_thousandths(billionths: Int) -> Int { (billionths + 500_000) / 1_000_000 }

// Reads a number that isn't negative, and rounds it to a count of thousandths. That turns seconds
// into milliseconds, and kbps into bits per second.
pub fn read_thousandths(text: Str) -> Int? { nearest_thousandths(try read_billionths(text)) }

pub fn read_seconds(text: Str) -> Millis? { Millis.of(try read_thousandths(text)) }

pub fn seconds(millis: Int) -> Text {
  require millis >= 0

  "{millis / 1000}.{(millis % 1000).zero_pad(3)} s"
}

pub fn nearest_kbps(bits_per_second: Int) -> Int { (bits_per_second + 500) / 1000 }

pub fn kbps(bits_per_second: Int) -> Text { "{nearest_kbps(bits_per_second).with_commas()} kbps" }

test "numbers are rounded to thousandths" {
  expect read_thousandths("2.002") == 2002
  expect read_thousandths("3.336667") == 3337
  expect read_thousandths("0") == 0
  expect read_thousandths(each("", "-0.0001", "fast", "9223372036.8547", "1e300", "inf", "nan"))
    is none
}

test "any time is read as the nearest millisecond, and a half goes up" (millis: Millis) {
  (digits, carry) = each(("", 0), ("499999", 0), ("5", 1), ("999999", 1))
  expect read_thousandths("{millis / 1000}.{(millis % 1000).zero_pad(3)}{digits}") == millis + carry
}

test "any time that's printed reads back the same" (millis: Millis) {
  expect read_thousandths(seconds(millis).trim_suffix(" s")) == millis
}

expect seconds(61_005) == "61.005 s"
expect kbps(4_400_500) == "4,401 kbps"
