// At this speed, a byte takes a millisecond.
const byte_per_ms = 8000

fn three_segments() -> Buffer {
  Buffer(Frozen.of(video.parse("duration,low,high\n2,100,400\n2,100,400\n1,50,200")))
}

fn Buffer.fetch(edit self, quality: Size) {
  @request(quality)
  _ = @receive(byte_per_ms, 1000)
}

test "a segment can't be played until its last byte has arrived" {
  var buffer = three_segments()
  buffer.request(1)
  expect buffer.receive(byte_per_ms, 399) is none
  expect buffer.is_empty() and buffer.level() == 0
  expect buffer.ledger()
    == Ledger { downloaded: 399, played: 0, abandoned: 0, skipped: 0, buffered: 399 }

  expect buffer.receive(byte_per_ms, 1) is not none
  expect buffer.level() == 2000
  expect buffer.play(500) == 1
  expect buffer.level() == 1500
  expect buffer.ledger()
    == Ledger { downloaded: 400, played: 400, abandoned: 0, skipped: 0, buffered: 0 }
}

test "segments play in order, at the quality that each was fetched in" {
  var buffer = three_segments()
  for quality in [0, 1, 0] { buffer.fetch(quality) }
  expect buffer.has_the_rest() and buffer.level() == 5000
  expect [buffer.play(2000), buffer.play(1999), buffer.play(1), buffer.play(1000)] == [0, 1, 1, 0]
  expect buffer.is_finished()
  expect buffer.ledger()
    == Ledger { downloaded: 550, played: 550, abandoned: 0, skipped: 0, buffered: 0 }
}

// It's 0.5 s into the first segment, holds the second, and has 30 bytes of the third.
fn part_way() -> Buffer {
  var buffer = three_segments()
  for quality in [0, 1] { buffer.fetch(quality) }
  _ = buffer.play(500)
  buffer.request(0)
  _ = buffer.receive(byte_per_ms, 30)
  buffer
}

test "a seek within the buffer keeps what lies ahead" {
  var buffer = part_way()
  position = each(0, 1999, 2000, 3999)
  expect buffer.seek(position) is none
  expect buffer.level() == 4000 - position
  expect buffer.ledger()
    == Ledger { downloaded: 530, played: 100, abandoned: 0, skipped: 0, buffered: 430 }
}

test "a seek to the segment that's downloading lets it finish" {
  var buffer = part_way()
  expect buffer.seek(4500) is none
  expect buffer.ledger()
    == Ledger { downloaded: 530, played: 100, abandoned: 0, skipped: 400, buffered: 30 }
  expect buffer.receive(byte_per_ms, 20) is not none and buffer.level() == 500
}

test "a seek back past the playhead's segment skips everything" {
  var buffer = part_way()
  _ = buffer.play(1500)
  expect buffer.seek(1999)?.segment == 2
  expect buffer.next_segment() == 0
  expect buffer.ledger()
    == Ledger { downloaded: 530, played: 100, abandoned: 0, skipped: 430, buffered: 0 }
}

test "a segment that's watched twice from one download counts once" {
  var buffer = part_way()
  _ = buffer.seek(0)
  _ = buffer.play(2000)
  expect buffer.ledger().played == 100
}

test "an abandoned download starts again from nothing" {
  var buffer = part_way()
  expect buffer.abandon().received() == 30
  buffer.request(0)
  expect buffer.receive(byte_per_ms, 49) is none
  expect buffer.ledger()
    == Ledger { downloaded: 579, played: 100, abandoned: 30, skipped: 0, buffered: 449 }
}
