// Says whether a character can be in an alphabet, or be padding, a separator or a stand-in.
pub fn is_printable(character: Char) -> Bool { character is ' '..='~' }
