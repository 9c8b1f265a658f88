// The byte order mark, which some editors put at the start of a file. Anywhere else, it's text.
pub const bom = "\u{feff}"
