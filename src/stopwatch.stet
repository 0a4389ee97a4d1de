// How far into the program a session is. A `clock` is a reading of any clock that never goes back.

pub type Phase = ready | running | paused | finished

pub type Stopwatch {
  pub readonly phase: Phase = :ready,
  pub readonly time: Duration = 0s,
  last_clock: Duration = 0s,
}

// The time since the last reading has been counted if it was running, and never will be if it
// wasn't. One that's finished takes no more readings.
pub spec fn Stopwatch.has_caught_up(self, before: Stopwatch, clock: Duration) -> Bool {
  if before.phase is :finished { return self == before }
  @last_clock == clock
    and @time == before.time + if before.phase is :running { clock - before.last_clock } else { 0s }
}

pub fn Stopwatch.new() -> Stopwatch { Stopwatch {} }

pub fn Stopwatch.tick(edit self, clock: Duration) {
  require clock >= @last_clock
  claim @has_caught_up(old self, clock) and @phase == old @phase

  if @phase is :finished { return }
  if @phase is :running { @time += clock - @last_clock }
  @last_clock = clock
}

// Starts, pauses or resumes.
pub fn Stopwatch.toggle(edit self, clock: Duration) {
  claim @has_caught_up(old self, clock)

  @tick(clock)
  @phase = match @phase {
    :ready | :paused => :running
    :running => :paused
    :finished => :finished
  }
}

// Stops it for good, if it's paused.
pub fn Stopwatch.finish(edit self) {
  if @phase is :paused { @phase = :finished }
}
