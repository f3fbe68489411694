import ./hull { Bilge }
import ./plane { Vec, vec }
import ./river { Rock }
import ./samples { one_wave, paddle_raft, steady }

// Shows the meeting a raft at (x, 0). A heading of 0 degrees is bow first.
fn Meeting.see(edit self, river: River, x: F64, degrees: F64 = 0.0) -> Brace {
  @update(Hull.new(paddle_raft, river, vec(x, 0.0), degrees.to_radians()), river, false)
  @brace()
}

fn first_brace(river: River, degrees: F64) -> Brace {
  var meeting = Meeting.new()
  meeting.see(river, 15.0, degrees)
}

test "a wave is met square within 30 degrees of bow first, measured against its crest" {
  slant = each(0.0, 50.0, -70.0)
  along = vec(-slant.to_radians().sin(), slant.to_radians().cos()) * each(20.0, -20.0)
  middle = vec(15.0, 0.0)
  wave = Wave { start: middle - along, end: middle + along, height: 1.0, reach: 2.0 }
  river = River { ..steady(2.0), waves: [wave] }

  for degrees in [0.0, 29.99, -29.99] { expect first_brace(river, slant + degrees) == 1.0 }
  for degrees in [30.01, -30.01, 90.0, 151.0, 180.0] {
    expect first_brace(river, slant + degrees) == 0.0
  }
}

test "a crest that's a single point is measured against the raft's path" {
  mound = Wave { start: vec(15.0, 0.0), end: vec(15.0, 0.0), height: 1.0, reach: 3.0 }
  river = River { ..steady(2.0), waves: [mound] }
  expect first_brace(river, 29.99) == 1.0 and first_brace(river, each(30.01, 180.0)) == 0.0
}

test "a brace grows with the wave's height, up to 1 m" {
  braces = [0.0, 0.25, 1.0, 2.0].map(height => first_brace(one_wave(2.0, height, x: 15.0), 0.0))
  expect braces == [0.0, 0.25, 1.0, 1.0]
}

// The wave's reach is from x = 13 to 17, and the raft is 4.3 m long.
test "a brace lasts, however the raft turns, until it's a raft's length from the wave" {
  river = one_wave(2.0, 1.0, x: 15.0)
  (near, clear) = each((8.71, 8.69), (21.29, 21.31))
  var meeting = Meeting.new()
  expect meeting.see(river, 10.0) == 0.0 and meeting.see(river, 12.0) == 1.0
  for x in [15.0, near, 15.0] { expect meeting.see(river, x, 90.0) == 1.0 }
  expect meeting.see(river, clear) == 0.0 and meeting.see(river, 15.0, 90.0) == 0.0
}

test "straightening out on a wave earns no brace, and coming onto it again does" {
  river = one_wave(2.0, 1.0, x: 15.0)
  var meeting = Meeting.new()
  expect meeting.see(river, 13.0, 90.0) == 0.0 and meeting.see(river, 15.0) == 0.0
  expect meeting.see(river, 10.0) == 0.0 and meeting.see(river, 12.0) == 1.0
}

// A raft that's drifting bow first, and has just met a rock.
fn on_rock(river: River, x: F64) -> Hull {
  rock = Rock { center: vec(x + paddle_raft.length / 2.0 + 0.501, 0.0), radius: 0.5 }
  var hull = Hull.new(paddle_raft, river, vec(x, 0.0), 0.0)
  hull.step(River { ..river, rocks: [rock] }, [], Bilge {})
  expect hull.rocks_touched == [0]
  hull
}

test "a strike or a pin ends a brace, until the raft has come right off the wave and back" {
  (speed, is_pinned) = each((2.0, false), (1.0, true))
  river = one_wave(speed, 1.0, x: 15.0)
  var meeting = Meeting.new()
  expect meeting.see(river, 12.0) == 1.0

  meeting.update(on_rock(river, 13.0), river, is_pinned)
  expect meeting.brace() == 0.0
  for _ in 0..200 { expect meeting.see(river, 13.0) == 0.0 }
  expect meeting.see(river, 10.0) == 0.0 and meeting.see(river, 12.0) == 1.0
}

test "a gentler touch neither ends a brace nor stops one from beginning" {
  river = one_wave(1.99, 1.0, x: 15.0)
  var meeting = Meeting.new()
  for x in [12.0, 13.0] {
    meeting.update(on_rock(river, x), river, false)
    expect meeting.brace() == 1.0
  }
}

test "a brace that's earned just after a strike counts from 1 s after it" {
  river = one_wave(3.0, 1.0, x: 15.0)
  var meeting = Meeting.new()
  meeting.update(on_rock(river, 10.0), river, false)
  for _ in 1..100 { expect meeting.see(river, 12.0) == 0.0 }
  expect meeting.see(river, 12.0) == 1.0
}
