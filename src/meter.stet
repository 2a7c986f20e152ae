// Keeps the downloads that a speed estimate is taken from. It alone applies a policy's `window`,
// and it leaves out what measured nothing, so that a policy needn't know the latency.
import ./download { Attempt }
import ./policy { Window }
import ./units { Latency }

pub type Meter {
  pub readonly window: Window,
  pub readonly latency: Latency,
  pub readonly recent: List<Attempt> = [],  // Oldest first.
}

// The requests that got past their wait.
pub spec fn measured(history: [Attempt], latency: Int) -> [Attempt] {
  history.filter(attempt => attempt.download.elapsed > latency)
}

pub fn Meter.new(window: Window, latency: Latency) -> Meter { Meter { window, latency } }

// A request that never got past its wait has measured nothing.
pub fn Meter.add(edit self, attempt: Attempt) {
  if attempt.download.time_since_wait(@latency) <= 0 { return }
  if @recent.size == @window { _ = @recent.remove(0) }
  @recent.push(attempt)
}
