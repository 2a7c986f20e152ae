// A policy as it's written on the command line and in the report, such as
// "speed,abandon,safety=70".
import ./policy { Kind, Percent, Policy, Window }
import ./units { Millis, Span }

pub data BadPolicy { message: Text }

pub fn parse(text: Str, max_buffer: Span) -> Policy {
  claim if succeeds { result.fits_in(max_buffer) }

  // No setting is replaced by a later one.
  spec given = text.split(',').list()
  claim if succeeds {
    every later in 1..given.size {
      every earlier in 1..later { given[earlier].cut('=').0 != given[later].cut('=').0 }
    }
  }

  words = text.split(',').list()
  kind = Kind.from_name(words[0])
    else fail BadPolicy { message: "it has to begin with speed, buffer or hybrid" }

  // `low` and `high` are only compared once both are known.
  var rule = policy.with_defaults(kind, max_buffer), low = rule.low, high = rule.high
  var seen = List<Str>()
  for word in words[1..] {
    setting = word.cut('=').0
    if seen.has(setting) { fail BadPolicy { message: "{setting} was given twice" } }
    seen.push(setting)
    match word.cut('=') {
      ("abandon", none) => rule.abandons = true
      ("safety", some(value)) if kind is not :buffer => rule.safety = Percent.of(number(value))
        else fail BadPolicy { message: "safety has to be a percentage from 1 to 1000" }
      ("window", some(value)) if kind is not :buffer => rule.window = Window.of(number(value))
        else fail BadPolicy { message: "window has to be from 1 to 1000 downloads" }
      ("low", some(value)) if kind is not :speed => low = level(value)
      ("high", some(value)) if kind is not :speed => high = level(value)
      else => fail BadPolicy { message: "the {kind.name} policy has no setting \"{word}\"" }
    }
  }

  if kind is not :speed and high > max_buffer {
    fail BadPolicy {
      message: "high, {units.seconds(high)}, is above --max-buffer, {units.seconds(max_buffer)}",
    }
  }

  if low >= high {
    fail BadPolicy {
      message: "low, {units.seconds(low)}, has to be below high, {units.seconds(high)}",
    }
  }

  Policy { ..rule, low, high }
}

fn number(text: Str) -> Int {
  text.to_int() else fail BadPolicy { message: "\"{text}\" isn't a whole number" }
}

fn level(text: Str) -> Millis {
  units.read_seconds(text) else fail BadPolicy { message: "\"{text}\" isn't a number of seconds" }
}

// Leaves out the settings that have their defaults, except for levels whose defaults follow the
// buffer.
pub fn name(rule: Policy, max_buffer: Span) -> Text {
  usual = policy.with_defaults(rule.kind, max_buffer)
  shows_levels = policy.needs_lower_levels(rule.kind, max_buffer)
  var text = copy rule.kind.name
  if rule.abandons { text.add(",abandon") }
  if rule.safety != usual.safety { text.add(",safety={rule.safety}") }
  if rule.window != usual.window { text.add(",window={rule.window}") }
  if shows_levels or rule.low != usual.low { text.add(",low={F64(rule.low) / 1000.0}") }
  if shows_levels or rule.high != usual.high { text.add(",high={F64(rule.high) / 1000.0}") }
  text
}

expect parse("speed", each(1, 30_000)) == Policy { kind: :speed }

// These are the defaults that README.md gives.
expect parse("hybrid", 30_000) == parse("hybrid,safety=85,window=5,low=5,high=20", 30_000)
expect parse("hybrid", 19_999) == parse("hybrid,low=4.999,high=19.999", 19_999)

expect parse("buffer,low=25,abandon,high=27.5", 30_000)
  == Policy { kind: :buffer, abandons: true, low: 25_000, high: 27_500 }

test "a policy's name reads back as that policy" (rule: Policy, larger: Span) {
  hybrid = Policy { ..rule, kind: :hybrid }
  max_buffer = max(hybrid.high, each(1, 19_999, 20_000, larger))
  expect parse(name(hybrid, max_buffer), max_buffer) == hybrid
}

test "a name reads back when a level is a default, for this buffer or for another" {
  max_buffer = each(8000, 19_999, 20_000, 30_000)
  low = each("", ",low=0", ",low=2", ",low=4.999", ",low=5")
  high = each("", ",high=8", ",high={F64(max_buffer) / 1000.0}")
  rule = parse("{each("buffer", "hybrid")}{low}{high}", max_buffer)
  expect parse(name(rule, max_buffer), max_buffer) == rule
}

test "every setting that's given is used, or else one that's repeated is named" (draws: List<u8>) {
  // None is a default, so the policy's name shows each one that was used.
  choices: List<Str> = [
    "abandon", "safety=1", "safety=2", "window=1", "window=2", "low=1", "low=2", "high=8", "high=9",
  ]
  given = draws.first_items(6).map(draw => choices[draw % choices.size])
  text = (["hybrid"] + given).join(",")
  settings = given.map(word => word.cut('=').0)
  repeated = settings.filter(setting => settings.count(other => other == setting) > 1)
  rule = parse(text, 30_000) catch e {
    expect repeated.any(setting => e.message == "{setting} was given twice")
    return
  }

  expect repeated == []
  expect name(rule, 30_000).split(',').list()[1..].sorted() == given.sorted()
}

test "a setting that would be ignored or can't work is refused" {
  text = each(
    "",
    "fast",
    "speed,",
    "speed,low=1",
    "speed,high=25",
    "buffer,safety=50",
    "buffer,window=2",
  )
  expect parse(text, 30_000) fails BadPolicy { .. }
}

test "a value that's out of range is refused" {
  setting = each(
    "safety=0",
    "safety=1001",
    "safety=x",
    "window=0",
    "window=1001",
    "low=20",
    "high=-1",
    "abandon=no",
  )
  expect parse("hybrid,{setting}", 30_000) fails BadPolicy { .. }
}
