// What a terminal sends for the keys that tests press.

pub const enter = "\r"
pub const escape = "\x1b"
pub const backspace = "\x7f"
pub const delete = "\x1b[3~"
pub const up = "\x1b[A"
pub const down = "\x1b[B"
pub const home = "\x1b[H"
pub const page_up = "\x1b[5~"
pub const page_down = "\x1b[6~"

pub fn ctrl(key: u8) -> Text { "{Char(key & 0x1f)}" }

pub fn alt(key: Str) -> Text { escape + key }

pub fn paste(text: Str) -> Text { "\x1b[200~{text}\x1b[201~" }

// These are whole steps, with any confirmation. A key that's only a part of one goes by its letter,
// since it may do something else on another page.
pub const back = "\x1b[Z"
pub const go_on = ctrl('g')
pub const list = ctrl('o')
pub const quit = ctrl('q')
pub const undo = ctrl('_')
pub const close_section = ctrl('x') + ctrl('y')
pub const take_spare = ctrl('n') + ctrl('y')
pub const take_refund = ctrl('r') + ctrl('y')
pub const keep_questions = ctrl('k') + ctrl('y')
