expect Frame(right: :plus_x, up: :plus_y, forward: :minus_z).handedness() == :right_handed
expect Frame(right: :plus_x, up: :plus_y, forward: :plus_z).handedness() == :left_handed
expect Frame.with_handedness(:left_handed, up: :plus_z, forward: :plus_x).right == :plus_y
expect "{Frame(:plus_x, :minus_y, :plus_z)}" == "right +x, up -y, forward +z"

test "directions that share an axis are refused" {
  expect Frame(right: :plus_x, up: :plus_y, forward: :minus_x) fails NotPerpendicular {}
  direction = each(Direction.all)
  expect Frame.with_handedness(:right_handed, direction, direction) fails NotPerpendicular {}
}

test "there are 48 different frames, and half of them are left-handed" {
  frames = Frame.all()
  expect frames.size == 48 and Set.of(frames).size == 48
  expect frames.count(frame => frame.handedness() == :left_handed) == 24
}

fn unit(direction: Direction) -> [Int; 3] {
  var vector = [0; 3]
  vector[direction.axis] = if direction.is_negative { -1 } else { 1 }
  vector
}

test "in a right-handed frame, forward crossed with up is right" {
  for frame in Frame.all() {
    f = unit(frame.forward)
    u = unit(frame.up)
    crossed = [f[1] * u[2] - f[2] * u[1], f[2] * u[0] - f[0] * u[2], f[0] * u[1] - f[1] * u[0]]
    expect (crossed == unit(frame.right)) == (frame.handedness() == :right_handed)
    expect Frame.with_handedness(frame.handedness(), frame.up, frame.forward) == frame
  }
}
