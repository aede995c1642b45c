// The limits that most tests use. Every yard's are different, so a mix-up shows.
pub const village: Limits = Limits {
  front: Limit { max_height: Length(4), min_setback: Length(3) },
  side: Limit { max_height: Length(6), min_setback: Length(2) },
  rear: Limit { max_height: Length(6, inches: 6), min_setback: Length(1) },
}

// Both lengths are in inches.
pub fn shape_of(height: Int, setback: Int) -> Shape {
  Shape {
    height: Length(height / 12, inches: height % 12),
    setback: Length(setback / 12, inches: setback % 12),
  }
}

test "a fence exactly at a limit is within it, and an inch more isn't" {
  expect village.side.allows(shape_of(72, 24))
  expect not village.side.allows(shape_of(73, 24))
  expect not village.side.allows(shape_of(72, 23))
}

test "each side of the lot has its own yard's limit" {
  expect Side.all.map(side => village.on(side).max_height.in_inches()) == [48, 72, 78, 72]
}
