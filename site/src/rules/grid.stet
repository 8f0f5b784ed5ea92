// The display is a grid of trays, which are numbered in rows from the top left.

pub const columns = 12
pub const rows = 6
pub const tray_count = columns * rows

pub type Tray = Int where 0 <= it < tray_count

pub table Side | across: Int | down: Int {
  left         | -1          | 0
  right        | 1           | 0
  above        | 0           | -1
  below        | 0           | 1
}

pub fn all_trays() -> List<Tray> { List.filled_by(tray_count, tray => Tray(tray)) }
pub fn column_of(tray: Tray) -> Int { tray % columns }
pub fn row_of(tray: Tray) -> Int { tray / columns }

pub fn tray_at(column: Int, row: Int) -> Tray? {
  claim (result is not none) == (0 <= column < columns and 0 <= row < rows)
  claim if result is some(tray) { column_of(tray) == column and row_of(tray) == row }

  if 0 <= column < columns and 0 <= row < rows { row * columns + column } else { none }
}

// The next tray on one side, or none at the edge of the display.
pub fn beside(tray: Tray, side: Side) -> Tray? {
  claim result == match side {
    :left => if tray % columns > 0 { some(tray - 1) } else { none }
    :right => if tray % columns < columns - 1 { some(tray + 1) } else { none }
    :above => if tray >= columns { some(tray - columns) } else { none }
    :below => if tray + columns < tray_count { some(tray + columns) } else { none }
  }

  tray_at(column_of(tray) + side.across, row_of(tray) + side.down)
}

expect Side.all.map(side => beside(13, side)) == [12, 14, 1, 25]
expect beside(11, :right) is none and beside(12, :left) is none
