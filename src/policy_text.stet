// A policy as it's written on the command line and in the report, such as
// "speed,abandon,safety=70".
import ./policy { Kind, Percent, Policy, Window }
import ./units { Millis }

pub data BadPolicy { message: Text }

pub fn parse(text: Str) -> Policy {
  words = text.split(',').list()
  kind = Kind.from_name(words[0])
    else fail BadPolicy { message: "it has to begin with speed, buffer or hybrid" }

  // `low` and `high` are only compared once both are known.
  var rule = Policy { kind }, low = rule.low, high = rule.high
  for word in words[1..] {
    match word.cut('=') {
      ("abandon", none) => rule.abandons = true
      ("safety", some(value)) if kind is not :buffer => rule.safety = Percent.of(number(value))
        else fail BadPolicy { message: "safety has to be a percentage from 1 to 1000" }
      ("window", some(value)) if kind is not :buffer => rule.window = Window.of(number(value))
        else fail BadPolicy { message: "window has to be from 1 to 1000 downloads" }
      ("low", some(value)) if kind is not :speed => low = level(value)
      ("high", some(value)) if kind is not :speed => high = level(value)
      else => fail BadPolicy { message: "the {kind.name} policy has no setting \"{word}\"" }
    }
  }

  if low >= high {
    fail BadPolicy {
      message: "low, {units.seconds(low)}, has to be below high, {units.seconds(high)}",
    }
  }

  Policy { ..rule, low, high }
}

fn number(text: Str) -> Int {
  text.to_int() else fail BadPolicy { message: "\"{text}\" isn't a whole number" }
}

fn level(text: Str) -> Millis {
  units.read_seconds(text) else fail BadPolicy { message: "\"{text}\" isn't a number of seconds" }
}

// Leaves out the settings that have their defaults.
pub fn name(rule: Policy) -> Text {
  usual = Policy { kind: rule.kind }
  var text = copy rule.kind.name
  if rule.abandons { text.add(",abandon") }
  if rule.safety != usual.safety { text.add(",safety={rule.safety}") }
  if rule.window != usual.window { text.add(",window={rule.window}") }
  if rule.low != usual.low { text.add(",low={F64(rule.low) / 1000.0}") }
  if rule.high != usual.high { text.add(",high={F64(rule.high) / 1000.0}") }
  text
}

expect parse("speed") == Policy { kind: :speed }

// These are the defaults that README.md gives.
expect parse("hybrid") == parse("hybrid,safety=85,window=5,low=5,high=20")

expect parse("buffer,low=25,abandon,high=27.5")
  == Policy { kind: :buffer, abandons: true, low: 25_000, high: 27_500 }

test "a policy's name reads back as that policy" (rule: Policy) {
  hybrid = Policy { ..rule, kind: :hybrid }
  expect parse(name(hybrid)) == hybrid
}

test "a setting that would be ignored or can't work is refused" {
  text = each(
    "",
    "fast",
    "speed,",
    "speed,low=1",
    "speed,high=25",
    "buffer,safety=50",
    "buffer,window=2",
  )
  expect parse(text) fails BadPolicy { .. }
}

test "a value that's out of range is refused" {
  setting = each(
    "safety=0",
    "safety=1001",
    "safety=x",
    "window=0",
    "window=1001",
    "low=20",
    "high=-1",
    "abandon=no",
  )
  expect parse("hybrid,{setting}") fails BadPolicy { .. }
}
