// Lengths as they're read off a tape measure.

pub type Feet = Int where 0 <= it <= 999, "Enter whole feet, from 0 to 999."
pub type Inches = Int where 0 <= it <= 11, "Enter whole inches, from 0 to 11."

pub data Length { feet: Feet, inches: Inches = 0 }

pub fn Length.new(feet: Feet, inches: Inches = 0) -> Length { Length { feet, inches } }

pub fn Length.in_inches(self) -> Int { @feet * 12 + @inches }

// How much longer this is than `other`, or none if it isn't longer.
pub fn Length.beyond(self, other: Length) -> Length? {
  claim (result is none) == (@in_inches() <= other.in_inches())
  claim if result is some(extra) { other.in_inches() + extra.in_inches() == @in_inches() }

  difference = @in_inches() - other.in_inches()
  if difference <= 0 { return none }
  Length { feet: difference / 12, inches: difference % 12 }
}

pub fn Length.words(self) -> Text {
  if @inches == 0 { return "{@feet} ft" }
  if @feet == 0 { "{@inches} in" } else { "{@feet} ft {@inches} in" }
}

expect Length(6).words() == "6 ft"
expect Length(0, inches: 9).words() == "9 in"
expect Length(7, inches: 2).beyond(Length(5, inches: 8))?.words() == "1 ft 6 in"
