// The limits on when a caption counts.

// A captioner can be slightly ahead of the script, as when one stroke writes a familiar phrase.
pub const lead = 1s

// A word that's later than `allowed` is late. It can still be matched for another `grace`, after
// which a caption with the same spelling is taken to be some other word.
pub data Limits { allowed: Duration, grace: Duration }

pub fn Limits.is_late(self, delay: Duration) -> Bool { delay > @allowed }

// Whether a word that was spoken at one time is too old to be what was captioned at another.
pub fn Limits.is_too_old(self, spoken: Duration, captioned: Duration) -> Bool {
  captioned - spoken > @allowed + @grace
}

// Whether a word is too far in the future to be what was captioned.
pub fn is_too_new(spoken: Duration, captioned: Duration) -> Bool { spoken - captioned > lead }

// A word that was captioned early has a delay of zero.
pub fn delay_of(spoken: Duration, captioned: Duration) -> Duration { max(captioned - spoken, 0s) }
