// The rounding of one joint's angles. The prover only follows it through a short formula, so each
// lemma takes a small step. `size` is the joint's extent.

part of rounding

// An angle, and how far it is along the way between two others.
spec data Point { angle: F64, at: F64 }

spec fn fit(from: F64, to: F64, size: F64) -> Bool {
  1e-6 <= size <= 1e9 and from.abs() <= size and to.abs() <= size
}

spec fn Point.is_along(self, from: F64, to: F64, size: F64) -> Bool {
  @is_roughly_along(from, to, size, 1e-14)
}

spec fn Point.is_roughly_along(self, from: F64, to: F64, size: F64, error: F64) -> Bool {
  fit(from, to, size)
    and @angle.abs() <= size
    and 0.0 <= @at <= 1.0
    and (@angle - (from + (to - from) * @at)).abs() <= error * size
}

spec fn point_between(from: F64, to: F64, at: F64) -> Point {
  Point { angle: angle_between(from, to, at), at }
}

proof fn angles_are_near(joint: Joint, from: F64, to: F64, at: F64) {
  require is_ordinary(joint), 0.0 <= at <= 1.0
  require joint.low <= from <= joint.high, joint.low <= to <= joint.high
  claim is_near(joint, from, from, to, 0.0), is_near(joint, to, from, to, 1.0)
  claim is_near(joint, angle_between(from, to, at), from, to, at)

  if extent(joint) != 0.0 { between_is_along(from, to, at, extent(joint)) }
}

proof fn between_is_along(from: F64, to: F64, at: F64, size: F64) {
  require fit(from, to, size), 0.0 <= at <= 1.0
  claim Point { angle: from, at: 0.0 }.is_along(from, to, size)
  claim Point { angle: to, at: 1.0 }.is_along(from, to, size)
  claim point_between(from, to, at).is_along(from, to, size)

  spec turn = to - from
  prove (from + turn - to).abs() <= 2e-15 * size
  prove if turn >= 0.0 { 0.0 <= turn * at <= turn }
  prove if turn <= 0.0 { turn <= turn * at <= 0.0 }
  prove if turn >= 0.0 { from <= from + turn * at <= from + turn }
  prove if turn <= 0.0 { from + turn <= from + turn * at <= from }
}

proof fn offset_is_small(from: F64, to: F64, at: F64, size: F64) {
  require fit(from, to, size), 0.0 <= at <= 1.0
  claim (to - from).abs() <= 2.5 * size, ((to - from) * at).abs() <= 3.0 * size
}

// A part of a line turns the joint by its share of the line's turn.
proof fn part_turns(start: Point, end: Point, from: F64, to: F64, size: F64) {
  require start.is_along(from, to, size), end.is_along(from, to, size), start.at <= end.at
  claim (end.angle - start.angle - (to - from) * (end.at - start.at)).abs() <= 6e-14 * size
}

proof fn turn_scales(part_turn: F64, turn: F64, span: F64, at: F64, size: F64) {
  require 1e-6 <= size <= 1e9, part_turn.abs() <= 3.0 * size, turn.abs() <= 3.0 * size
  require 0.0 <= span <= 1.0, 0.0 <= at <= 1.0, (part_turn - turn * span).abs() <= 6e-14 * size
  claim (part_turn * at - turn * (span * at)).abs() <= 1e-13 * size
}

proof fn turn_splits(turn: F64, first: F64, further: F64, both: F64, size: F64) {
  require 1e-6 <= size <= 1e9, turn.abs() <= 3.0 * size, (both - (first + further)).abs() <= 2e-14
  require 0.0 <= first <= 1.0, 0.0 <= further <= 1.0, 0.0 <= both <= 1.0
  claim (turn * both - (turn * first + turn * further)).abs() <= 1e-13 * size
}

proof fn offsets_add(
  angle: F64,
  start: F64,
  from: F64,
  offset: F64,
  onward: F64,
  rest: F64,
  both: F64,
  size: F64,
) {
  require fit(angle, start, size), from.abs() <= size
  require offset.abs() <= 3.0 * size, onward.abs() <= 3.0 * size
  require rest.abs() <= 3.0 * size, both.abs() <= 3.0 * size
  require (start - (from + offset)).abs() <= 1e-14 * size
  require (angle - (start + onward)).abs() <= 1e-14 * size
  require (onward - rest).abs() <= 1e-13 * size, (both - (offset + rest)).abs() <= 1e-13 * size
  claim (angle - (from + both)).abs() <= 1e-12 * size
}

// What's along a part of a line is along the whole line too, a little less exactly.
proof fn part_is_along(other: Point, start: Point, end: Point, from: F64, to: F64, size: F64) {
  require start.is_along(from, to, size), end.is_along(from, to, size), start.at <= end.at
  require other.is_along(start.angle, end.angle, size)

  spec at = angle_between(start.at, end.at, other.at)
  claim Point { angle: other.angle, at }.is_roughly_along(from, to, size, 1e-12)

  spec (turn, part_turn) = (to - from, end.angle - start.angle)
  spec further = (end.at - start.at) * other.at
  between_is_along(start.at, end.at, other.at, 1.0)
  offset_is_small(from, to, start.at, size)
  offset_is_small(from, to, further, size)
  offset_is_small(from, to, at, size)
  offset_is_small(start.angle, end.angle, other.at, size)
  part_turns(start, end, from, to, size)
  turn_scales(part_turn, turn, end.at - start.at, other.at, size)
  turn_splits(turn, start.at, further, at, size)
  offsets_add(
    other.angle,
    start.angle,
    from,
    turn * start.at,
    part_turn * other.at,
    turn * further,
    turn * at,
    size,
  )
}

proof fn turn_is_bounded(asked: Point, other: Point, from: F64, to: F64, apart: F64, size: F64) {
  require asked.is_along(from, to, size), other.is_roughly_along(from, to, size, 1e-12)
  require -apart <= other.at - asked.at <= apart, 0.0 <= apart <= 2.0
  claim (other.angle - asked.angle).abs() <= apart * (to - from).abs() + 3e-12 * size

  spec turn = to - from
  prove (turn * other.at - turn * asked.at).abs()
      <= apart * turn.abs() + 1e-14 * turn.abs() + 1e-60 by {
    cases turn >= 0.0
  }
}

proof fn change_is_bounded(rate: F64, turn: F64, whole_turn: F64, apart: F64, size: F64) {
  require 1e-6 <= size <= 1e9, 0.0 <= rate <= 1e12, 0.0 <= apart <= 2.0
  require 0.0 <= turn <= 2.5 * size, 0.0 <= whole_turn <= 2.5 * size
  require turn <= apart * whole_turn + 3e-12 * size
  claim Terms { near: rate * turn, whole: rate * whole_turn, sweep: rate * size }.is_bounded(apart)
}

proof fn joint_is_bounded(
  joint: Joint,
  from: F64,
  to: F64,
  asked: Point,
  start: Point,
  end: Point,
  other: Point,
  apart: F64,
) {
  require is_ordinary(joint), is_near(joint, asked.angle, from, to, asked.at)
  require is_near(joint, start.angle, from, to, start.at), start.at <= end.at
  require is_near(joint, end.angle, from, to, end.at)
  require is_near(joint, other.angle, start.angle, end.angle, other.at)

  spec at = angle_between(start.at, end.at, other.at)

  require -apart <= at - asked.at <= apart, 0.0 <= apart <= 2.0

  claim terms_for(joint, from, to, asked.angle, other.angle).is_bounded(apart)

  spec size = extent(joint)
  if size != 0.0 {
    part_is_along(other, start, end, from, to, size)
    turn_is_bounded(asked, Point { angle: other.angle, at }, from, to, apart, size)
    offset_is_small(from, to, at, size)
    offset_is_small(asked.angle, other.angle, at, size)
    change_is_bounded(joint.rate, (other.angle - asked.angle).abs(), (to - from).abs(), apart, size)
  }
}
