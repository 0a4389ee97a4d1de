// What a terminal sends for each key.

pub const ctrl_c = "\x03"
pub const ctrl_e = "\x05"
pub const ctrl_g = "\x07"
pub const ctrl_j = "\x0a"
pub const ctrl_n = "\x0e"
pub const ctrl_p = "\x10"
pub const ctrl_q = "\x11"
pub const ctrl_s = "\x13"
pub const ctrl_x = "\x18"
pub const backspace = "\x7f"
pub const escape = "\x1b"
pub const up = "\x1b[A"
pub const down = "\x1b[B"
pub const right = "\x1b[C"
pub const left = "\x1b[D"
pub const home = "\x1b[H"
pub const end = "\x1b[F"
pub const page_up = "\x1b[5~"
pub const page_down = "\x1b[6~"

// Chooses the first difference, and takes it from ungraded to serious.
pub const make_first_serious = home + ctrl_g + ctrl_g + ctrl_g
