// The slow model's own account of the policies' defaults, and of how a policy is written. It shares
// no logic with policy.stet or policy_text.stet.
import ./policy { Kind, Policy }
import ./worlds { thousandths }

// The `low` and `high` of a policy that isn't given any.
fn default_levels(max_buffer: Int) -> (Int, Int) {
  if max_buffer < 20_000 { (max_buffer / 4, max_buffer) } else { (5000, 20_000) }
}

// The policies that are tried with no -p.
pub fn defaults(max_buffer: Int) -> List<Policy> {
  (low, high) = default_levels(max_buffer)
  [Kind.speed, :buffer, :hybrid].flat_map(kind => [false, true].map(abandons => {
    Policy { kind, abandons, safety: 85, window: 5, low, high }
  }))
}

// As it's given to -p, without the settings that are unused or have their defaults.
pub fn option(rule: Policy, max_buffer: Int) -> Text {
  written(rule, max_buffer, shows_both_levels: false)
}

// As README.md says that the report names it.
pub fn name(rule: Policy, max_buffer: Int) -> Text {
  written(rule, max_buffer, shows_both_levels: max_buffer < 20_000)
}

fn written(rule: Policy, max_buffer: Int, shows_both_levels: Bool) -> Text {
  var words: List<Text> = [rule.kind.name]
  if rule.abandons { words.push("abandon") }
  if rule.kind is not :buffer {
    if rule.safety != 85 { words.push("safety={rule.safety}") }
    if rule.window != 5 { words.push("window={rule.window}") }
  }

  if rule.kind is not :speed {
    (low, high) = default_levels(max_buffer)
    if shows_both_levels or rule.low != low {
      words.push("low={thousandths(rule.low).without_trailing_zeros()}")
    }

    if shows_both_levels or rule.high != high {
      words.push("high={thousandths(rule.high).without_trailing_zeros()}")
    }
  }

  words.join(",")
}
