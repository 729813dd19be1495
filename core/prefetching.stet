// A loop that jumps around a list asks for what it'll need this many steps early.
pub const lookahead = 32
