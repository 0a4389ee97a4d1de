// A session's totals.
import ./review { Entry }
import ./timing { Limits }

pub data Delays { latest: Duration, mean: Duration, worst: Duration }

// `late` counts some of the words in `matched`, and an error that's excused counts only as that.
// There are no delays until a word is matched.
pub data Tally {
  matched: Int = 0,
  late: Int = 0,
  changed: Int = 0,
  missing: Int = 0,
  waiting: Int = 0,
  added: Int = 0,
  excused: Int = 0,
  delays: Delays? = none,
}

pub fn Tally.of(entries: [Entry], limits: Limits) -> Tally {
  var tally = Tally {}, total = 0s, latest = 0s, worst = 0s
  for entry in entries {
    match entry.kind {
      _ if entry.is_excused => tally.excused += 1
      :matched => tally.matched += 1
      :changed => tally.changed += 1
      :missing => tally.missing += 1
      :waiting => tally.waiting += 1
      :added => tally.added += 1
    }

    delay = entry.delay else continue
    if limits.is_late(delay) { tally.late += 1 }
    (total, latest, worst) = (total + delay, delay, max(worst, delay))
  }

  if tally.matched > 0 {
    tally.delays = Delays { latest, mean: total / tally.matched, worst }
  }

  tally
}
