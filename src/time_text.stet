// How times are written, on the screen and in a report.

// A time in the program, as in 3:07 or 1:03:07.
pub fn clock(time: Duration) -> Text {
  whole = time.seconds()
  (hours, minutes, rest) = (whole / 3600, whole / 60 % 60, (whole % 60).zero_pad(2))
  if hours > 0 { "{hours}:{minutes.zero_pad(2)}:{rest}" } else { "{minutes}:{rest}" }
}

// A delay, as in 4.1s. It's rounded up, so that one that's over the limit never looks equal to it.
pub fn seconds(delay: Duration) -> Text {
  tenths = delay.micros().ceil_div(100_000)
  "{tenths / 10}.{tenths % 10}s"
}

expect clock(187900ms) == "3:07" and clock(1h + 187s) == "1:03:07"
expect seconds(4s) == "4.0s" and seconds(4001ms) == "4.1s"
