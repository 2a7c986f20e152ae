// What the viewer does, and when.
import ./sheet
import ./units { Millis }

pub type Action = seek(position: Millis) | pause | resume | quit

// `at` counts from the viewing's start, and isn't a position in the video.
pub data TimedAction { at: Millis, action: Action }

pub fn is_in_order(actions: [TimedAction]) -> Bool {
  every index in 1..actions.size { actions[index - 1].at <= actions[index].at }
}

// Reads the header "time,action,position", and then a row for each action, in order of time.
pub fn parse(text: Str, video_length: Millis) -> List<TimedAction> {
  claim if succeeds { is_in_order(result) }

  file = sheet.parse(text)
  if file.header.cells != ["time", "action", "position"] {
    fail file.header.mistake("expected the header time,action,position")
  }

  var actions = List<TimedAction>()
  for row in file.rows {
    at = units.read_seconds(row.cells[0])
      else fail row.mistake("the time has to be 0 to 1,000,000 seconds")
    if actions.last() is some(previous) and at < previous.at {
      fail row.mistake("the time is earlier than in the row above")
    }

    actions.push(TimedAction { at, action: read_action(row, video_length) })
  }

  actions
}

fn read_action(row: sheet.Row, video_length: Millis) -> Action {
  action: Action = match row.cells[1] {
    "seek" => return :seek(read_position(row, video_length))
    "pause" => :pause
    "resume" => :resume
    "quit" => :quit
    else => fail row.mistake("the action has to be seek, pause, resume or quit")
  }

  if row.cells[2] != "" { fail row.mistake("only a seek has a position") }
  action
}

fn read_position(row: sheet.Row, video_length: Millis) -> Millis {
  if units.read_seconds(row.cells[2]) is some(position) and position < video_length {
    return position
  }

  fail row.mistake("a seek needs a position before the video's end, {units.seconds(video_length)}")
}

expect parse("time,action,position\n1,pause,\n1,seek,9.999\n2.5,resume,\n9,quit,", 10_000) == [
  TimedAction { at: 1000, action: :pause },
  TimedAction { at: 1000, action: :seek(9999) },
  TimedAction { at: 2500, action: :resume },
  TimedAction { at: 9000, action: :quit },
]

test "a mistake is reported with its line" {
  expect parse("time,action", 10_000) fails sheet.Mistake { line: 1, .. }

  row = each("4,quit,", "x,quit,", "6,stop,", "6,pause,3", "6,seek,", "6,seek,10", "6,seek,-1")
  expect parse("time,action,position\n5,pause,\n{row}", 10_000) fails sheet.Mistake { line: 3, .. }
}

expect not is_in_order([2, 1].map(at => TimedAction { at, action: :pause }))
