// The village's limits on fences, and what it means to break one.
import json { Json }
import ./length { Length }

// A setback is a distance from the boundary.
pub data Limit { max_height: Length, min_setback: Length }

pub data Limits { front: Limit, side: Limit, rear: Limit }

// Every resident may read all of this, and a clerk sets all of it, so it's sent as it's saved.
pub Limits is Json

// A record of a change of limits, which every resident may read. `by` is a name, and `before` is
// none when they were first entered.
pub data LimitsChange { at: Moment, by: Text, before: Limits?, after: Limits }
pub LimitsChange is Json

// Left and right are as seen from the street.
pub table Side | label: Str {
  front        | "Front"
  left         | "Left side"
  rear         | "Rear"
  right        | "Right side"
}

pub fn Limits.on(self, side: Side) -> Limit {
  match side {
    :front => @front
    :left | :right => @side
    :rear => @rear
  }
}

pub data Shape { height: Length, setback: Length }

pub fn Shape.words(self) -> Text {
  if @setback.in_inches() == 0 { return "{@height.words()} tall, on the boundary" }
  "{@height.words()} tall, {@setback.words()} from the boundary"
}

// Whether this is no taller than `other`, and no closer to the boundary.
pub fn Shape.is_within(self, other: Shape) -> Bool {
  // The rules and the code both call this, so only this claim would notice a mistake in it.
  claim result == (is_at_most(@height, other.height) and is_at_most(other.setback, @setback))

  @height.in_inches() <= other.height.in_inches()
    and @setback.in_inches() >= other.setback.in_inches()
}

pub fn Limit.allows(self, shape: Shape) -> Bool {
  claim result
    == (is_at_most(shape.height, @max_height) and is_at_most(@min_setback, shape.setback))

  shape.is_within(Shape { height: @max_height, setback: @min_setback })
}

spec fn is_at_most(a: Length, b: Length) -> Bool {
  a.feet < b.feet or (a.feet == b.feet and a.inches <= b.inches)
}
