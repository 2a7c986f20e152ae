// One request for a segment, and how much of it has arrived.
import ./units { Latency, Millis, SegmentBytes, Speed }

// Progress is counted in thousandths of a bit, since a speed in bits per second carries a whole
// number of those in every millisecond. Claims and the slow player write 8000 out, so that they
// would catch a slip here.
pub const millibits_per_byte = 8000

pub type Download {
  pub readonly segment: Size,
  pub readonly quality: Size,
  pub readonly size: SegmentBytes,
  pub readonly millibits: Size = 0,
  pub readonly missed: Size = 0,  // The millibits that the network could have carried in its wait.
  pub readonly elapsed: Millis = 0,  // This includes the wait for its first byte.
}
  claim @millibits <= @size * millibits_per_byte

pub type Outcome = arrived | abandoned | cut_off_by_seek

// A download that has ended.
pub data Attempt { download: Download, outcome: Outcome }

pub fn Download.new(segment: Size, quality: Size, size: SegmentBytes) -> Download {
  Download { segment, quality, size }
}

// The whole bytes that have arrived.
pub fn Download.received(self) -> Size {
  claim result * 8000 <= @millibits < (result + 1) * 8000

  @millibits / millibits_per_byte
}

pub fn Download.is_complete(self) -> Bool {
  claim result == (@received() == @size)

  @millibits == @size * millibits_per_byte
}

// The milliseconds since its wait for the first byte ended. It's negative during that wait.
pub fn Download.time_since_wait(self, latency: Latency) -> Int { @elapsed - latency }

// The milliseconds until the last bit arrives, or none if it never will at this speed.
pub fn Download.time_left(self, speed: Speed) -> Int? {
  if speed == 0 { return none }
  (@size * millibits_per_byte - @millibits).ceil_div(speed)
}

pub fn Download.wait(edit self, speed: Speed, duration: Millis) {
  @missed += speed * duration
  @elapsed += duration
}

pub fn Download.receive(edit self, speed: Speed, duration: Millis) {
  // A download gets just what the network carries in that time, until it's complete.
  claim @millibits == min(old @millibits + speed * duration, @size * 8000)

  @millibits = Int(min(@millibits + i128(speed) * duration, i128(@size) * millibits_per_byte))
  @elapsed += duration
}

test "fractions of a byte add up, and the last bit completes the download" {
  var download = Download(0, 0, 3)
  for _ in 0..23 { download.receive(1000, 1) }
  expect download.received() == 2 and not download.is_complete()
  expect download.time_left(1000) == 1 and download.time_left(0) is none

  download.receive(100_000_000_000, 999_000_000)
  expect download.received() == 3 and download.is_complete()
}

test "time_left is the first millisecond at which it's complete" (size: u16, speed: u16) {
  var download = Download(0, 0, Int(size) + 1)
  left = download.time_left(Int(speed) + 1) else panic("the speed isn't 0")
  download.receive(Int(speed) + 1, left - 1)
  expect not download.is_complete()
  download.receive(Int(speed) + 1, 1)
  expect download.is_complete()
}
