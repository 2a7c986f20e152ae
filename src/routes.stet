// One viewing's way through a trace. It's read from the trace as it's needed, and never copied.
import ./network { Stretch }
import ./units { Millis, Span, Speed }

pub type Trace {
  pub readonly name: Text,
  pub readonly stretches: List<Stretch>,
  ends: List<Span>,  // Of the stretches.
}
  claim @ends.size == @stretches.size > 0
  claim every row, end in @ends { end == network.speeds(@stretches[..row + 1]).size }

pub fn Trace.new(take name: Text, take stretches: List<Stretch>) -> Trace {
  require not stretches.is_empty()

  var ends = List<Span>(), end = 0
  for stretch in stretches {
    end += stretch.duration
    ends.push(end)
  }

  Trace { name, stretches, ends }
}

pub spec fn Trace.speeds(self) -> [Speed] {
  claim result.size > 0

  network.speeds(@stretches)
}

pub fn Trace.length(self) -> Span {
  claim result == @speeds().size

  @ends[@ends.size - 1]
}

fn Trace.row_at(self, position: Millis) -> Size {
  require position < @length()
  claim result < @ends.size and 0 < @ends[result] - position <= @stretches[result].duration

  @ends.partition_point(end => end <= position)
}

pub type Laps = Int where 1 <= it <= 1000

// The speed in each millisecond of the trace, if it were cut and repeated by hand.
pub spec fn Trace.cut(self, start: Millis, laps: Laps?) -> [Speed] {
  // Without laps, nothing comes from before the start.
  claim if laps is none and start < @speeds().size { result == @speeds()[start..] }

  lap = @speeds()
  end = if laps is some(count) { start + count * lap.size } else { lap.size }
  range_list(start, end).map(time => lap[time % lap.size])
}

pub type Route {
  recording: read Trace,
  start: Millis,
  pub readonly length: Span,
  pub readonly now: Millis = 0,  // On the viewing's clock.
  position: Millis,              // The same time, in the trace.
  row: Size,                     // The one that `position` is in.
}
  claim @now <= @length and @position == (@start + @now) % @recording.speeds().size
  claim @row < @recording.ends.size
  claim 0 < @recording.ends[@row] - @position <= @recording.stretches[@row].duration

// With `laps`, it wraps from the trace's end to its beginning. Without, it stops there.
pub fn Route.new(recording: Trace, start: Millis = 0, laps: Laps? = none) -> Route {
  require start < recording.length()
  claim result.speeds() == recording.cut(start, laps)

  Route {
    recording,
    start,
    length: if laps is some(count) {
      count * recording.length()
    } else {
      recording.length() - start
    },
    position: start,
    row: recording.row_at(start),
  }
}

// The speed in each millisecond of the whole route.
pub spec fn Route.speeds(self) -> [Speed] {
  lap = @recording.speeds()
  range_list(@start, @start + @length).map(time => lap[time % lap.size])
}

// Moves on to the time `until`, or to the end of the row or the route if that's sooner.
pub fn Route.advance(edit self, until: Millis) -> Stretch {
  require @now < until and @now < @length
  claim @now == old @now + result.duration <= until and @speeds() == (old self).speeds()
  claim @speeds()[old @now..@now] == network.steady(result.speed, result.duration)

  proof network.rows_stay_put(@recording.stretches, @row + 1)
  speed = @recording.stretches[@row].speed
  row_end = @recording.ends[@row]
  duration = min(min(until, @length) - @now, row_end - @position)
  @now += duration
  @position += duration
  if @position == row_end { @row += 1 }
  if @row == @recording.ends.size {
    @row = 0
    @position = 0
  }

  Stretch { duration, speed }
}

// A part of a route whose rows were never read. Only proofs know the speed in each millisecond.
pub type Gap { pub readonly duration: Span, pub readonly speeds: ProofOnly<List<Speed>> }
  claim @speeds.size == @duration

// Jumps to the time `until`, or to the route's end if that's sooner, over any number of rows.
pub fn Route.skip(edit self, until: Millis) -> Gap {
  require @now < until and @now < @length
  claim @now == min(until, @length) and @speeds() == (old self).speeds()
  claim result.speeds == @speeds()[old @now..@now]

  end = min(until, @length)
  gap = Gap { duration: end - @now, speeds: proof_only(@speeds()[@now..end]) }
  @now = end
  @position = (@start + end) % @recording.length()
  @row = @recording.row_at(@position)
  gap
}
