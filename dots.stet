// Dot patterns, and their spelling in Unicode's braille block.

part of braille

// The raised dots of one cell. Dot 1 is the lowest bit and dot 8 the highest, as in Unicode and
// ISO 11548-1.
pub type Dots = u8

pub const blank: Dots = 0
pub const dot_7: Dots = 0x40
pub const dot_8: Dots = 0x80

const blank_code_point = 0x2800

// Reads text such as "⠓⠊", where a space also stands for a blank cell. Returns none if there's any
// other character.
pub fn from_unicode(text: Str) -> List<Dots>? {
  var cells = List<Dots>()
  for char in text.chars {
    cells.push(if char == ' ' { blank } else { try u8.of(Int(char) - blank_code_point) })
  }

  cells
}

pub fn to_unicode(cells: [Dots]) -> Text {
  var text = ""
  for dots in cells {
    char = Char.of(u32(blank_code_point + Int(dots))) else panic("every pattern is a character")
    text.push_char(char)
  }

  text
}
