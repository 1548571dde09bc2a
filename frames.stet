// Which coordinate axes point right, up and forward.

// 0 is x, 1 is y and 2 is z.
internal type Axis = Int where 0 <= it < 3

pub table Direction | axis: Axis | is_negative: Bool | symbol: Str {
  plus_x            | 0          | false             | "+x"
  minus_x           | 0          | true              | "-x"
  plus_y            | 1          | false             | "+y"
  minus_y           | 1          | true              | "-y"
  plus_z            | 2          | false             | "+z"
  minus_z           | 2          | true              | "-z"
}

pub type Handedness = right_handed | left_handed

// The directions of a character's own right, up and forward.
pub type Frame {
  pub readonly right: Direction,
  pub readonly up: Direction,
  pub readonly forward: Direction,
} where are_perpendicular(right, up, forward)

pub Frame is Equal

Frame is Shown {
  fn text(self) -> Text {
    "right {@right.symbol}, up {@up.symbol}, forward {@forward.symbol}"
  }
}

// Two of a frame's directions were on one axis.
pub data NotPerpendicular {}

NotPerpendicular is Shown {
  fn text(self) -> Text { "right, up and forward must be on three different axes" }
}

fn are_perpendicular(a: Direction, b: Direction, c: Direction) -> Bool {
  a.axis != b.axis and b.axis != c.axis and a.axis != c.axis
}

pub fn Frame.new(right: Direction, up: Direction, forward: Direction) -> Frame
    fails NotPerpendicular {
  claim succeeds
    == (right.axis != up.axis and up.axis != forward.axis and right.axis != forward.axis)
  claim if succeeds {
    result.right == right and result.up == up and result.forward == forward
  }

  if not are_perpendicular(right, up, forward) { fail NotPerpendicular {} }
  Frame { right, up, forward }
}

// Builds a frame from the way that most manuals put it, as in "right-handed, +y up, -z forward".
pub fn Frame.with_handedness(handedness: Handedness, up: Direction, forward: Direction) -> Frame
    fails NotPerpendicular {
  claim succeeds == (up.axis != forward.axis)
  claim if succeeds {
    result.handedness() == handedness and result.up == up and result.forward == forward
  }

  (plus, minus): (Direction, Direction) = match up.axis + forward.axis {
    1 => (:plus_z, :minus_z)
    2 => (:plus_y, :minus_y)
    else => (:plus_x, :minus_x)
  }

  frame = Frame.new(plus, up, forward)
  if frame.handedness() == handedness { frame } else { Frame { right: minus, up, forward } }
}

// Returns all 48 frames.
pub fn Frame.all() -> List<Frame> {
  claim every frame: Frame { result.has(frame) }
  claim result.all_distinct(it => it)

  var frames = List<Frame>()
  for right in Direction.all {
    for up in Direction.all {
      for forward in Direction.all {
        if are_perpendicular(right, up, forward) { frames.push(Frame { right, up, forward }) }
      }
    }
  }

  frames
}

spec fn component(direction: Direction, axis: Int) -> Int {
  if direction.axis != axis % 3 { 0 } else if direction.is_negative { -1 } else { 1 }
}

pub fn Frame.handedness(self) -> Handedness {
  // In a right-handed frame, forward crossed with up is right.
  claim (result == :right_handed) == every axis in 0..3 {
    component(@right, axis)
      == component(@forward, axis + 1) * component(@up, axis + 2)
        - component(@forward, axis + 2) * component(@up, axis + 1)
  }

  // With x right, y up and z forward, space is left-handed. Exchanging two axes mirrors it, and so
  // does negating one.
  is_exchanged = @up.axis != (@right.axis + 1) % 3
  negated = Int(@right.is_negative) + Int(@up.is_negative) + Int(@forward.is_negative)
  if (Int(is_exchanged) + negated) % 2 == 0 { :left_handed } else { :right_handed }
}
