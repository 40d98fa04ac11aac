// Numbers three rows tall, to be read from across the room.
import extra/tui

pub const height = 3

table glyph(char: Char) -> [Str; 3] {
  '0'  => ["┏━┓", "┃ ┃", "┗━┛"]
  '1'  => ["╺┓ ", " ┃ ", "╺┻╸"]
  '2'  => ["╺━┓", "┏━┛", "┗━╸"]
  '3'  => ["╺━┓", " ━┫", "╺━┛"]
  '4'  => ["╻ ╻", "┗━┫", "  ╹"]
  '5'  => ["┏━╸", "┗━┓", "╺━┛"]
  '6'  => ["┏━╸", "┣━┓", "┗━┛"]
  '7'  => ["╺━┓", "  ┃", "  ╹"]
  '8'  => ["┏━┓", "┣━┫", "┗━┛"]
  '9'  => ["┏━┓", "┗━┫", "╺━┛"]
  ':'  => [" ", ":", " "]
  '%'  => ["  ", "  ", " %"]
  else => ["   ", "╺━╸", "   "]
}

// Returns the rows of `text`, or the text itself in the middle row if they'd be wider than
// `columns`.
pub fn rows(text: Str, columns: Size) -> List<Text> {
  large = List.filled_by(height, row => text.char_list().map(char => glyph(char)[row]).join(""))
  if tui.display_width(large[0]) <= columns { large } else { ["", text, ""] }
}

expect rows("1:07", 10) == ["╺┓  ┏━┓╺━┓", " ┃ :┃ ┃  ┃", "╺┻╸ ┗━┛  ╹"]

expect rows("2345689", 21)
  == ["╺━┓╺━┓╻ ╻┏━╸┏━╸┏━┓┏━┓", "┏━┛ ━┫┗━┫┗━┓┣━┓┣━┫┗━┫", "┗━╸╺━┛  ╹╺━┛┗━┛┗━┛╺━┛"]

expect rows("1:07", 9) == ["", "1:07", ""]
