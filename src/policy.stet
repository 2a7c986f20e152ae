// The rules that choose a quality. They're given a View and nothing else, and a View has no place
// for anything that hasn't happened yet.
import ./download { Attempt, Download, millibits_per_byte }
import ./units { Millis, Span }
import ./video { Segment }

const max_window = 1000

pub type Kind = speed | buffer | hybrid
pub type Percent = Int where 1 <= it <= 1000
pub type Window = Int where 1 <= it <= max_window

pub data Policy {
  kind: Kind,
  abandons: Bool = false,
  safety: Percent = 85,   // The share of the estimated speed that it counts on.
  window: Window = 5,     // How many downloads the estimate is taken from.
  low: Millis = 5000,     // Up to this much buffer, the buffer suggests the lowest quality.
  high: Millis = 20_000,  // From this much, it suggests the highest.
} where low < high

// Whether a player's buffer is too small for the usual `low` and `high`.
pub fn needs_lower_levels(kind: Kind, max_buffer: Span) -> Bool {
  kind is not :speed and max_buffer < Policy { kind }.high
}

// The policy that's meant when no settings are given.
pub fn with_defaults(kind: Kind, max_buffer: Span) -> Policy {
  claim result.fits_in(max_buffer)

  if not needs_lower_levels(kind, max_buffer) { return Policy { kind } }
  Policy { kind, low: max_buffer / 4, high: max_buffer }
}

// A player with this much buffer can reach the policy's `high`. The speed policy has no levels.
pub spec fn Policy.fits_in(self, max_buffer: Int) -> Bool { @kind is :speed or @high <= max_buffer }

pub data View {
  segment: read Segment,  // The one to fetch.
  level: Millis,          // The buffered time.
  is_draining: Bool,      // Whether playback is using it up.
  recent: [Attempt],      // The downloads to estimate the speed from, as the Meter picks them.
}

pub type Reason =
  | no_estimate
  | fits_speed
  | nothing_fits
  | buffer_level
  | higher_suggestion(by_speed: Size, by_buffer: Size)
  | replacement(speed: Int)  // Of a download that had slowed to this speed.

pub data Decision { quality: Size, reason: Reason }

pub fn Policy.choose(self, view: View) -> Decision {
  claim result.quality < view.segment.sizes.size

  // With nothing to go on, every policy takes the lowest quality.
  claim if view.recent.is_empty() and view.level == 0 { result.quality == 0 }

  // The speed policy takes the best that would keep up with playback, or the lowest if none would.
  claim if @kind is :speed and estimate_speed(view.recent) is some(measured) {
    every quality, size in view.segment.sizes {
      keeps_up = size * 8000 <= measured * @safety / 100 * view.segment.length()
      if quality > result.quality {
        not keeps_up
      } else if quality == result.quality > 0 {
        keeps_up
      }
    }
  }

  // Unless the hybrid takes the lowest quality, it expects to have half of its buffer to spare.
  claim if @kind is :hybrid and result.quality > 0 {
    estimate_speed(view.recent) is some(measured)
      and view.segment.sizes[result.quality] * 8000 <= measured * @safety / 100 * (view.level / 2)
  }

  by_buffer = @quality_for_level(view.level, view.segment.sizes.size - 1)
  if @kind is :buffer {
    return Decision { quality: by_buffer, reason: :buffer_level }
  }

  estimate = estimate_speed(view.recent) else return Decision { quality: 0, reason: :no_estimate }
  speed = estimate * @safety / 100
  by_speed = quality_for_speed(view.segment, speed)
  if @kind is :speed {
    quality = by_speed else return Decision { quality: 0, reason: :nothing_fits }
    return Decision { quality, reason: :fits_speed }
  }

  // The hybrid is as bold as the bolder of the two, but never bets more than half of its buffer.
  wanted = max(by_speed else 0, by_buffer)
  Decision {
    quality: best_in_time(view.segment.sizes[..wanted + 1], speed, view.level / 2) else 0,
    reason: :higher_suggestion(by_speed: by_speed else 0, by_buffer: by_buffer),
  }
}

// A download is reconsidered this many milliseconds after its wait ends, and as often from then on.
pub const check_interval = 1000

// Returns what to fetch instead, if this download should be abandoned. `speed` is what it has had
// since the last check, since its average would hide a tunnel that has just begun.
pub fn Policy.reconsider(self, view: View, current: Download, speed: Int) -> Decision? {
  claim if not @abandons { result is none }

  // The quality only goes down, so a segment can't be abandoned forever, and giving up never leaves
  // more to fetch than carrying on.
  claim if result is some(instead) {
    instead.quality < current.quality
      and view.segment.sizes[instead.quality] < current.size - current.received()
  }

  // A download that's on course to arrive before the buffer runs out is left alone.
  claim if (current.size - current.received()) * 8000 <= speed * view.level { result is none }

  // One that isn't is always given up during playback, if any lower quality leaves less to fetch.
  spec left = current.size - current.received()
  claim if @abandons and view.is_draining and left * 8000 > speed * view.level {
    (result is not none) == any size in view.segment.sizes[..current.quality] { size < left }
  }

  // A player that's waiting or paused has no stall to prevent, so it allows a segment's length.
  deadline = if view.is_draining { view.level } else { max(view.level, view.segment.length()) }
  remaining = current.size - current.received()
  if not @abandons or arrives_in_time(remaining, speed, deadline) { return none }

  lower = view.segment.sizes[..current.quality]
  quality = try (best_in_time(lower, speed, deadline) else lower.find_min_by(size => size))
  if lower[quality] >= remaining { return none }
  Decision { quality, reason: :replacement(speed) }
}

// The speed over these downloads, in bits per second. Dividing all their bytes by all their time
// lets one slow download pull the estimate down at once.
pub fn estimate_speed(recent: [Attempt]) -> Int? {
  require recent.size <= max_window  // So the sums can't overflow, and needn't test for that.

  elapsed = recent.sum(attempt => attempt.download.elapsed)
  if elapsed == 0 { return none }
  recent.sum(attempt => attempt.download.received()) * millibits_per_byte / elapsed
}

// The qualities are spread evenly between `low` and `high`.
fn Policy.quality_for_level(self, level: Millis, highest: Size) -> Size {
  claim result <= highest
  claim if level <= @low { result == 0 }
  claim if level >= @high { result == highest }

  (level.clamp(@low, @high) - @low) * highest / (@high - @low)
}

// The highest quality that would download at least as fast as it plays.
fn quality_for_speed(segment: Segment, speed: Int) -> Size? {
  best_in_time(segment.sizes, speed, segment.length())
}

// The highest of these qualities that would arrive within `time` at this speed.
fn best_in_time(sizes: [units.SegmentBytes], speed: Int, time: Int) -> Size? {
  claim if result is some(quality) {
    quality < sizes.size and sizes[quality] * 8000 <= speed * time
  }

  claim every quality, size in sizes {
    if size * 8000 <= speed * time { result is some(best) and best >= quality }
  }

  sizes.find_last_where(size => arrives_in_time(size, speed, time))
}

fn arrives_in_time(bytes: Size, speed: Int, time: Int) -> Bool {
  i128(bytes) * millibits_per_byte <= i128(speed) * time
}
