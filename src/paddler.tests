import ./plane { vec }
import ./samples { paddle_raft, person_at, steady }

fn swimming_at(position: Vec) -> Paddler {
  swimmer = Swimmer { position, velocity: vec(0.0, 0.0) }
  Paddler { person: person_at(1, :left), state: :swimming(swimmer) }
}

// Returns whether one helper, at this distance, got them in within the time.
fn Paddler.haul_for(edit self, ms: Int, distance: F64) -> Bool {
  for _ in 0..ms / tick_ms { _ = @haul([vec(0.0, distance)]) }
  @state is :seated(_)
}

test "a swimmer is pulled in after 3 s within 1.5 m of a helper" {
  var paddler = swimming_at(vec(0.0, 0.0))
  expect not paddler.haul_for(10_000, 1.51)
  expect not paddler.haul_for(2990, 1.5)
  expect paddler.haul_for(10, 1.5)
}

test "a swimmer who drifts out of reach has to start again" {
  var paddler = swimming_at(vec(0.0, 0.0))
  expect not paddler.haul_for(2990, 1.0) and not paddler.haul_for(10, 2.0)
  expect not paddler.haul_for(2990, 1.0)
  expect paddler.haul_for(10, 1.0)
}

// Where a swimmer who began 20 m from the raft is after 10 s in still water.
fn after_swimming(helpers: [Vec]) -> Vec {
  hull = Hull.new(paddle_raft, steady(0.0), vec(20.0, 0.0), 0.0)
  var paddler = swimming_at(vec(0.0, 0.0))
  for _ in 0..1000 { paddler.move(steady(0.0), hull, helpers) }
  paddler.position(hull)
}

// They lose a third of a meter in getting up to speed.
test "a swimmer swims at 0.5 m/s for the nearest helper, or else for the raft" {
  expect (after_swimming([]) - vec(4.67, 0.0)).length() < 0.01

  helpers = [vec(0.0, -30.0), vec(0.0, 25.0), vec(-40.0, 0.0)]
  expect (after_swimming(helpers) - vec(0.0, 4.67)).length() < 0.01
}
