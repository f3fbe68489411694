fn acting_on(command: Command, side: Side = :left) -> Sitter {
  Sitter { ..Sitter.new(side), doing: Call { number: 0, command, at_ms: 0 } }
}

// The hardest lurch that they sit through, in cm/s.
fn hardest_lurch(
  command: Command,
  strength: F64 = 100.0,
  brace: Brace = 0.0,
  tilt: F64 = 0.0,
) -> Int {
  sitter = Sitter { ..acting_on(command), body_velocity: Vec3 { x: 0.0, y: 0.0, z: 0.0 } }
  var lurch = 0
  while sitter.holds(Vec3 { x: 0.0, y: 0.0, z: F64(lurch + 1) / 100.0 }, tilt, strength, brace) {
    lurch += 1
  }

  lurch
}

test "strength helps someone hold on, leaning helps more, and getting down helps most" {
  sitting = hardest_lurch(each(Command.stop, :forward, :back, :turn_left, :turn_right, :pull_in))
  strong = hardest_lurch(:stop, strength: 150.0)
  leaning = hardest_lurch(each(Command.lean_left, :lean_right))
  expect 0 < sitting < strong < leaning < hardest_lurch(:get_down)
}

test "a tilt either way makes it harder to hold on" {
  expect hardest_lurch(:stop, tilt: each(0.5, -0.5)) < hardest_lurch(:stop) - 50
}

test "a brace adds to the grip of those who paddle forward or get down, and nobody else's" {
  command = each(Command.all)
  grips = [0.0, 0.5, 1.0].map(brace => hardest_lurch(command, brace: brace))
  if command is :forward | :get_down {
    expect grips[0] < grips[1] < grips[2]
  } else {
    expect grips[0] == grips[1] and grips[1] == grips[2]
  }
}
