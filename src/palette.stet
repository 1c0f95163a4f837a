// The colors that have several uses in the tree's picture and the chart. A color with just one use
// is written there.

pub const ink: Literal = "#17232f"
pub const dark_gray: Literal = "#5b6875"
pub const light_gray: Literal = "#a3adb8"
pub const blue: Literal = "#1660a8"
pub const white: Literal = "#ffffff"
