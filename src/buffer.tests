// At this speed, a byte takes a millisecond.
const byte_per_ms = 8000

fn three_segments() -> Buffer {
  Buffer(Frozen.of(video.parse("duration,low,high\n2,100,400\n2,100,400\n1,50,200")))
}

fn Buffer.fetch(edit self, quality: Size) {
  @request(quality)
  _ = @receive(byte_per_ms, 1000)
}

test "a segment can't be played until its last byte has arrived" {
  var buffer = three_segments()
  buffer.request(1)
  expect buffer.receive(byte_per_ms, 399) is none
  expect buffer.is_empty() and buffer.level() == 0
  expect buffer.ledger() == Ledger { downloaded: 399, played: 0, buffered: 399 }

  expect buffer.receive(byte_per_ms, 1) is not none
  expect buffer.level() == 2000
  expect buffer.play(500) == 1
  expect buffer.level() == 1500
  expect buffer.ledger() == Ledger { downloaded: 400, played: 400, buffered: 0 }
}

test "segments play in order, at the quality that each was fetched in" {
  var buffer = three_segments()
  for quality in [0, 1, 0] { buffer.fetch(quality) }
  expect buffer.has_the_rest() and buffer.level() == 5000
  expect [buffer.play(2000), buffer.play(1999), buffer.play(1), buffer.play(1000)] == [0, 1, 1, 0]
  expect buffer.is_finished()
  expect buffer.ledger() == Ledger { downloaded: 550, played: 550, buffered: 0 }
}
