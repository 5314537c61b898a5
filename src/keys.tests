// What a terminal sends for the keys that the tests press.
pub const down = "\x1b[B"
pub const right = "\x1b[C"
pub const left = "\x1b[D"
pub const page_up = "\x1b[5~"
pub const page_down = "\x1b[6~"
pub const home = "\x1b[H"
pub const erase_line = "\x15"
pub const escape = "\x1b"
pub const ctrl_c = "\x03"

// From the top of the built-in samples' outline.
pub const to_email = down.repeat(3)
pub const to_address = down.repeat(13)
