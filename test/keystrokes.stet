// What a terminal sends for the keys that aren't text. The tests in src/ use these too.
pub const up = "\x1b[A"
pub const down = "\x1b[B"
pub const home = "\x1b[H"
pub const end = "\x1b[F"
pub const page_up = "\x1b[5~"
pub const page_down = "\x1b[6~"

// Presses and releases the left button. The top left cell is at column 0 of row 0.
pub fn click(column: Size, row: Size) -> Text {
  button = "\x1b[<0;{column + 1};{row + 1}"
  "{button}M{button}m"
}
