// Lengths as people write them, in millimeters, and as whole numbers of cells.

// In micrometers, so that a length is a whole number of cells or plainly isn't. Up to 100 m.
pub type Length = Int where 0 <= it <= 100_000_000
pub type CellSize = Length where it > 0

type Millimeters = Decimal(3)

pub fn parse(millimeters: Str) -> Length? {
  exact = try Millimeters.read(millimeters)
  Length.of(exact.units)
}

pub fn in_millimeters(length: Int) -> Text {
  Millimeters.units(length).text().without_trailing_zeros()
}

// Returns none if the length isn't a whole number of cells.
pub fn in_cells(length: Length, cell_size: CellSize) -> Size? {
  // Nothing is rounded, and no length that fits is refused.
  claim if result is some(cells) { cells * cell_size == length }
  claim (result is none) == (length % cell_size != 0)

  if length % cell_size != 0 { return none }
  length / cell_size
}

expect parse("12.5") == 12_500 and parse("0.001") == 1 and parse("100000") == 100_000_000
expect ["-1", "0.0004", "100000.001", "12mm", ""].all(text => parse(text) is none)
expect in_millimeters(12_500) == "12.5" and in_millimeters(100_000) == "100"

test "a length reads back as it's written" (length: Length) {
  expect parse(in_millimeters(length)) == length
}
