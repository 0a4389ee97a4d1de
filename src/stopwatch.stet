// How far into the program a session is. A `clock` is a reading of any clock that never goes back.

pub type Phase = ready | running | paused

pub type Stopwatch {
  pub readonly phase: Phase = :ready,
  pub readonly time: Duration = 0s,
  last_clock: Duration = 0s,
}

pub fn Stopwatch.new() -> Stopwatch { Stopwatch {} }

pub fn Stopwatch.tick(edit self, clock: Duration) {
  require clock >= @last_clock
  claim @phase == old @phase and @last_clock == clock
  claim @time == old @time + if @phase is :running { clock - old @last_clock } else { 0s }

  if @phase is :running { @time += clock - @last_clock }
  @last_clock = clock
}

// Starts, pauses or resumes.
pub fn Stopwatch.toggle(edit self, clock: Duration) {
  @tick(clock)
  @phase = if @phase is :running { :paused } else { :running }
}
