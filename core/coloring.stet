// Colorings that repeat with the pattern, and the search for one that keeps neighbors different.

// Names a tile of the pattern, by its repeat and which of that repeat's tiles it is.
pub data Address { aspect: Size, column: Int, row: Int }

// A tile in the first repeat, by its aspect, and a tile that shares an edge with it.
pub data Border { aspect: Size, neighbor: Address }

pub type ColorCount = Int where 2 <= it <= 3
pub type Color = Int where 0 <= it < 3

// The first repeat's tiles have `first_colors`. Each step to the next column or row adds the same
// amount to every color. So two tiles that differ still do when both slide by whole repeats, and
// checking one repeat's borders checks the whole plane's.
pub data Coloring {
  count: ColorCount,
  first_colors: List<Color>,
  per_column: Color,
  per_row: Color,
}

pub fn Coloring.color(self, address: Address) -> Color {
  (@first_colors[address.aspect] + address.column * @per_column + address.row * @per_row).floor_mod(
    @count
  )
}

fn Coloring.separates(self, border: Border) -> Bool {
  @color(Address { aspect: border.aspect, column: 0, row: 0 }) != @color(border.neighbor)
}

// Tries every coloring, with two colors before three.
pub fn find_coloring(aspect_count: Size, borders: [Border]) -> Coloring? {
  for count in 2..=3 {
    for code in 0..count.pow(aspect_count + 2) {
      digits: List<Color> =
        List.filled_by(aspect_count + 2, place => code / count.pow(place) % count)
      coloring = Coloring {
        count,
        first_colors: digits[2..],
        per_column: digits[0],
        per_row: digits[1],
      }

      if borders.all(border => coloring.separates(border)) { return coloring }
    }
  }

  none
}
