// What paddling square into a wave does for a crew, and what it doesn't, as the trainer sees it.
import /rapid { Launch, Run }
import /src/boat { Seat, Side }
import /src/person { Person }
import /src/plane { vec }
import /src/river { River, Wave }
import /src/samples { one_rock, paddle_raft, six_alike, steady }
import /src/timeline { Command }

// A steady river with a wave right across it at x = 40.
fn wave_river(speed: F64, height: F64, reach: F64 = 2.0) -> River {
  wave = Wave { start: vec(40.0, -60.0), end: vec(40.0, 60.0), height, reach }
  River { ..steady(speed), waves: [wave] }
}

// A run that has just had its first call. A heading of 0 degrees is bow first.
fn start(river: River, degrees: F64, command: Command?, people: List<Person> = six_alike()) -> Run {
  launch = Launch { position: vec(0.0, 0.0), heading: degrees.to_radians() }
  var run = Run.new(river, paddle_raft, people, launch, 1)
  if command is some(first) { _ = run.call(first) }
  run
}

fn run_to(take run: Run, time_ms: Int = 40_000) -> Run {
  run.advance_to(time_ms)
  run
}

// Who has gone overboard, in the order that they went.
fn fallen(run: Run) -> List<Size> {
  run.timeline(0).filter_map(event => if event.what is :overboard(who) { who } else { none })
}

fn paddler(row: Int, side: Side, mass: F64, strength: F64, delay_ms: Int = 500) -> Person {
  Person { seat: Seat { row, side }, mass, strength, attention: 1.0, delay_ms }
}

test "paddling square into an ordinary wave keeps the crew aboard" {
  (speed, height) = each((3.0, 0.8), (3.5, 1.0))
  run = run_to(start(wave_river(speed, height), 0.0, :forward))
  expect fallen(run) == [] and run.motion().position.x > 45.0
}

test "it keeps the small trainer's uneven crew aboard too" {
  people: List<Person> = [
    paddler(0, :left, 82.0, 140.0, 400),
    paddler(0, :right, 70.0, 110.0, 600),
    paddler(1, :left, 58.0, 70.0, 900),
    paddler(2, :right, 95.0, 130.0, 1400),
    paddler(3, :left, 64.0, 90.0, 700),
    paddler(3, :right, 76.0, 100.0, 1100),
  ]

  expect fallen(run_to(start(wave_river(2.8, 0.8), 0.0, :forward, people))) == []
}

test "a big, fast wave throws people who paddle square into it" {
  expect not fallen(run_to(start(wave_river(5.0, 2.0), 0.0, :forward))).is_empty()
}

test "a raft that drifts sideways into a big wave flips" {
  expect run_to(start(wave_river(3.0, 1.5, reach: 3.0), 90.0, none)).condition().is_flipped
}

test "a raft that drifts sideways into an ordinary wave is swamped, and loses nobody" {
  run = run_to(start(wave_river(3.0, 0.8), 90.0, none))
  expect run.timeline(0).any(event => event.what == :raft(:swamped)) and fallen(run) == []
}

test "paddling into a rock throws the whole crew out" {
  expect fallen(run_to(start(one_rock(3.5), 0.0, :forward), 5000)).size == 6
}

// The wave stops two weak paddlers, swings them sideways and tips them as they slide back.
test "a raft that's paddled square into a wave and stalls there keeps its crew" {
  (degrees, left_mass, right_mass) = each((15.0, 75.0, 75.0), (9.0, 80.0, 60.0))
  pair: List<Person> = [paddler(0, :left, left_mass, 70.0), paddler(0, :right, right_mass, 70.0)]
  expect fallen(run_to(start(wave_river(1.0, 1.0), degrees, :forward, pair))) == []
}
