// How the scripts in this folder time a call. They make the same calls in several rounds, and each
// counts at its quickest. That leaves out the times when the machine was busy with something else.

import clock { FineClock }

pub type Stopwatch {
  quickest: List<Int> = [],  // In nanoseconds, for each call of a round.
  done: Size = 0,            // The calls that this round has made.
  started_at: Int = 0,
}

pub fn Stopwatch.new() -> Stopwatch { Stopwatch {} }

pub fn Stopwatch.begin_round(edit self) { @done = 0 }

pub fn Stopwatch.start(edit self) { @started_at = FineClock.nanos() }

// Returns the least time that the call which has just ended has taken in any round.
pub fn Stopwatch.stop(edit self) -> Int {
  nanos = FineClock.nanos() - @started_at
  if @done == @quickest.size { @quickest.push(nanos) }
  @quickest[@done] = min(@quickest[@done], nanos)
  @done += 1
  @quickest[@done - 1]
}
