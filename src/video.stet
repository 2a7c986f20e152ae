// The video, as a player knows it from its manifest before anything is downloaded.
import ./download { millibits_per_byte }
import ./sheet
import ./units { Millis, SegmentBytes }

// `sizes` has an entry for each of the video's qualities. A higher quality is usually larger, but
// in a single segment it needn't be.
pub data Segment { start: Millis, end: Millis, sizes: List<SegmentBytes> }
  where start < end and sizes.size > 0

pub fn Segment.length(self) -> Int { @end - @start }

// The speed, in bits per second, that downloads this segment as fast as it plays.
pub fn Segment.bitrate(self, quality: Size) -> Int {
  (@sizes[quality] * millibits_per_byte).ceil_div(@length())
}

// `bitrate` is the average over the whole video, in bits per second.
pub data Quality { name: Text, bitrate: Int }

// The qualities are in order, lowest first, and are referred to by their positions.
pub type Video { pub readonly qualities: List<Quality>, pub readonly segments: List<Segment> }
  claim @segments.size > 0 and @segments[0].start == 0
  claim every at in 1..@segments.size { @segments[at].start == @segments[at - 1].end }

pub fn Video.length(self) -> Millis { @segments[@segments.size - 1].end }

// The segment that this position is in.
pub fn Video.segment_at(self, position: Millis) -> Size {
  require position < @length()
  claim result < @segments.size and @segments[result].start <= position < @segments[result].end

  @segments.partition_point(segment => segment.end <= position)
}

// Reads a header such as "duration,360p,720p", and then a row for each segment.
pub fn parse(text: Str) -> Video {
  file = sheet.parse(text)
  names = quality_names(file.header)
  var segments = List<Segment>(), elapsed = sheet.Stopwatch()
  for row in file.rows {
    start = elapsed.millis()
    end = start + elapsed.add(row)
    segments.push(Segment { start, end, sizes: read_sizes(row) })
  }

  if segments.is_empty() {
    fail file.header.mistake("there are no segments below the header")
  }

  // The columns may be in any order. They're ranked by their bytes, since a bitrate is rounded.
  totals = List.filled_by(names.size, column => total_bytes(segments, column))
  columns = List.filled_by(names.size, column => column).sorted_by(column => totals[column])
  Video {
    qualities: columns.map(column => {
      bitrate = Int(totals[column] * millibits_per_byte / elapsed.millis())
      Quality { name: names[column], bitrate }
    }),
    segments: segments.map(segment => {
      Segment { ..segment, sizes: columns.map(column => segment.sizes[column]) }
    }),
  }
}

fn quality_names(header: sheet.Row) -> List<Text> {
  if header.cells.size < 2 or header.cells[0] != "duration" {
    fail header.mistake("expected a header such as duration,360p,720p")
  }

  // A trace would otherwise pass for a video with one quality, if VIDEO were left out.
  if header.cells == ["duration", "kbps"] {
    fail header.mistake("this is a trace, and the video has to come first")
  }

  names = copy header.cells[1..]
  if names.has("") or Set.of(names).size < names.size {
    fail header.mistake("each quality needs a name of its own")
  }

  names
}

fn read_sizes(row: sheet.Row) -> List<SegmentBytes> {
  row.cells[1..].map(cell => {
    read_size(cell) else fail row.mistake("a size has to be a whole number of bytes, 1 to 10^12")
  })
}

fn read_size(text: Str) -> SegmentBytes? { SegmentBytes.of(try text.to_int()) }

fn total_bytes(segments: [Segment], quality: Size) -> i128 {
  var bytes: i128 = 0
  for segment in segments { bytes += segment.sizes[quality] }
  bytes
}

test "segments follow each other, and qualities are put in order" {
  video = parse("duration,high,low\n2,1000,500\n0.5,200,250\n")
  expect video.qualities
    == [Quality { name: "low", bitrate: 2400 }, Quality { name: "high", bitrate: 3840 }]
  expect video.segments == [
    Segment { start: 0, end: 2000, sizes: [500, 1000] },
    Segment { start: 2000, end: 2500, sizes: [250, 200] },
  ]
  expect video.length() == 2500
  expect [0, 1999, 2000, 2499].map(position => video.segment_at(position)) == [0, 0, 1, 1]
  expect video.segments[1].bitrate(0) == 4000
}

test "qualities whose bitrates differ by less than a bit per second are still put in order" {
  video = parse(each("duration,high,low\n100,12510,12500", "duration,low,high\n100,12500,12510"))
  expect video.qualities.map(quality => quality.name) == ["low", "high"]
  expect video.segments[0].sizes == [12_500, 12_510]
}

test "qualities that tie keep the order of their columns" {
  expect parse("duration,b,a\n1,5,7\n1,7,5").qualities.map(quality => quality.name) == ["b", "a"]
}

test "a mistake is reported with its line" {
  header = each("duration", "seconds,low", "duration,low,low", "duration,", "duration,low")
  expect parse(header) fails sheet.Mistake { line: 1, .. }

  row = each("0,5", "0.0004,5", "-1,5", "x,5", "1,0", "1,1.5", "1,1000000000001", "1000000,5")
  expect parse("duration,low\n1,5\n{row}") fails sheet.Mistake { line: 3, .. }
}

test "a bad header is refused even with good rows below it" {
  expect parse(each("duration\n1", "seconds,low\n1,5")) fails sheet.Mistake {
    line: 1,
    message: "expected a header such as duration,360p,720p",
  }

  expect parse(each("duration,low,low\n1,5,5", "duration,\n1,5")) fails sheet.Mistake {
    line: 1,
    message: "each quality needs a name of its own",
  }
}

// It's rounded up, since a speed that's any lower wouldn't keep up.
expect Segment { start: 0, end: 3, sizes: [1] }.bitrate(0) == 2667

test "a trace isn't taken for a video" {
  expect parse("duration,kbps\n5,800") fails sheet.Mistake { line: 1, .. }
}
