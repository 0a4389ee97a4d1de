// A session's totals.
import ./review { Entry, Kind }
import ./timing { Limits }

pub data Delays { latest: Duration, mean: Duration, worst: Duration }

// `late` counts some of the words in `matched`, and an error that's excused counts only as that.
// There are no delays until a word has one.
pub data Tally {
  matched: Int = 0,
  late: Int = 0,
  changed: Int = 0,
  missing: Int = 0,
  waiting: Int = 0,
  added: Int = 0,
  excused: Int = 0,
  delays: Delays? = none,
}

spec fn unexcused(entries: [Entry], kind: Kind) -> Int {
  entries.count(entry => entry.kind == kind and not entry.is_excused())
}

// Each entry is counted once, as what it is.
pub spec fn Tally.counts(self, entries: [Entry], allowed: Duration) -> Bool {
  @matched == unexcused(entries, :matched)
    and @changed == unexcused(entries, :changed)
    and @missing == unexcused(entries, :missing)
    and @waiting == unexcused(entries, :waiting)
    and @added == unexcused(entries, :added)
    and @excused == entries.count(entry => entry.is_excused())
    and @late == entries.count(entry => entry.delay is some(delay) and delay > allowed)
    and @matched + @changed + @missing + @waiting + @added + @excused == entries.size
}

spec fn delays_of(entries: [Entry]) -> [Duration] { entries.filter_map(entry => entry.delay) }

// In microseconds. A Duration stops growing at 2^60 of those, which is 36,000 years.
spec fn total_of(delays: [Duration]) -> Int { min(delays.sum(delay => delay.micros()), 1 << 60) }

spec fn is_longest(worst: Duration, delays: [Duration]) -> Bool {
  (worst == 0s or delays.has(worst)) and every delay in delays { delay <= worst }
}

pub fn Tally.of(entries: [Entry], limits: Limits) -> Tally {
  proved require every entry in entries { (entry.delay else 0s) >= 0s }
  claim result.counts(entries, limits.allowed)
  claim (result.delays is not none) == (delays_of(entries).size > 0)
  claim if result.delays is some(delays) {
    delays.latest == (delays_of(entries).last() else 0s)
      and delays.mean.micros() == total_of(delays_of(entries)) / delays_of(entries).size
      and is_longest(delays.worst, delays_of(entries))
  }

  var tally = Tally {}, measured = 0, total = 0s, latest = 0s, worst = 0s
  for at, entry in entries {
    invariant tally.counts(entries[..at], limits.allowed) and tally.delays is none
    invariant latest == (delays_of(entries[..at]).last() else 0s)
      and measured == delays_of(entries[..at]).size
      and total >= 0s
      and total.micros() == total_of(delays_of(entries[..at]))
      and is_longest(worst, delays_of(entries[..at]))

    match entry.kind {
      _ if entry.is_excused() => tally.excused += 1
      :matched => tally.matched += 1
      :changed => tally.changed += 1
      :missing => tally.missing += 1
      :waiting => tally.waiting += 1
      :added => tally.added += 1
    }

    delay = entry.delay else continue
    if limits.is_late(delay) { tally.late += 1 }
    measured += 1
    (total, latest, worst) = (total + delay, delay, max(worst, delay))
  }

  if measured > 0 {
    tally.delays = Delays { latest, mean: total / measured, worst }
  }

  tally
}
