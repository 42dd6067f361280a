// How the tests write the keys that they press.

pub const enter = "\r"
pub const escape = "\x1b"
pub const ctrl_c = "\x03"
pub const ctrl_z = "\x1a"

// What a terminal sends for these keys. The arrow keys are written ^ < v >.
pub fn typed(keys: Str) -> Text {
  keys.replace("^", "\x1b[A").replace("v", "\x1b[B").replace(">", "\x1b[C").replace("<", "\x1b[D")
}
