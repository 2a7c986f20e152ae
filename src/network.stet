// A recording of the network's speed.
import ./sheet
import ./units { Span, Speed }

// A time in which the speed doesn't change.
pub data Stretch { duration: Span, speed: Speed }

// The speed in each millisecond of such a time.
pub spec fn steady(speed: Speed, duration: Int) -> [Speed] {
  claim result.size == max(duration, 0) and every each in result { each == speed }
  claim result.sum() == speed * result.size

  if duration <= 0 { [] } else { steady(speed, duration - 1) + [speed] }
}

// The speed in each millisecond of a trace.
pub spec fn speeds(stretches: [Stretch]) -> [Speed] {
  last = stretches.last() else return []
  speeds(stretches[..stretches.size - 1]) + steady(last.speed, last.duration)
}

// Later rows don't change the speeds of earlier ones.
pub proof fn rows_stay_put(stretches: [Stretch], rows: Int) {
  require 0 <= rows <= stretches.size
  claim speeds(stretches[..rows]).is_prefix_of(speeds(stretches))

  if rows < stretches.size { rows_stay_put(stretches[..stretches.size - 1], rows) }
}

// Reads the header "duration,kbps", and then a row for each stretch.
pub fn parse(text: Str) -> List<Stretch> {
  claim if succeeds { result.sum(stretch => stretch.duration) <= units.max_millis }

  file = sheet.parse(text)
  if file.header.cells != ["duration", "kbps"] {
    fail file.header.mistake("expected the header duration,kbps")
  }

  var stretches = List<Stretch>(), elapsed = sheet.Stopwatch()
  for row in file.rows {
    invariant stretches.sum(stretch => stretch.duration) == elapsed.millis()

    duration = elapsed.add(row)
    speed = read_speed(row.cells[1]) else fail row.mistake("the speed has to be 0 to 10^8 kbps")
    stretches.push(Stretch { duration, speed })
  }

  if stretches.is_empty() {
    fail file.header.mistake("there are no speeds below the header")
  }

  stretches
}

fn read_speed(text: Str) -> Speed? { Speed.of(try units.read_thousandths(text)) }

expect parse("duration,kbps\n1.5,800.25\n30,0\n")
  == [Stretch { duration: 1500, speed: 800_250 }, Stretch { duration: 30_000, speed: 0 }]

test "a mistake is reported with its line" {
  expect parse(each("time,kbps\n1,1", "duration,kbps")) fails sheet.Mistake { line: 1, .. }

  row = each("0,5", "1,-5", "1,fast", "1,100000001", "1000000,5")
  expect parse("duration,kbps\n1,5\n{row}") fails sheet.Mistake { line: 3, .. }
}

expect parse("duration,kbps\n400000,1\n400000,1\n200000.001,1") fails sheet.Mistake { line: 4, .. }
