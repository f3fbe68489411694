// What a crew's strokes do to the raft, and where a command puts each person's weight.
import /src/person { Person }
import /src/samples { six_alike, steady }
import /src/timeline { Command }
import ./runs { on_still_water, start }

test "a crew paddles straight ahead or astern, at a walking pace" {
  for (command, direction) in [(Command.forward, 1.0), (Command.back, -1.0)] {
    motion = on_still_water(command, 20_000).motion()
    expect 1.2 < motion.velocity.x * direction < 2.0
    expect motion.position.y.abs() < 0.01
  }
}

test "a turn spins the raft the way that was called" {
  expect 1.0 < on_still_water(:turn_left, 4000).motion().heading < 2.5
  expect -2.5 < on_still_water(:turn_right, 4000).motion().heading < -1.0
}

test "a raft veers toward its weaker side" {
  people = six_alike().map(person => {
    Person { ..person, strength: if person.seat.side == :left { 50.0 } else { 150.0 } }
  })

  expect on_still_water(:forward, 4000, people).motion().heading > 0.3
}

test "a crew that's told to stop takes no more strokes" {
  var run = on_still_water(:forward, 3000)
  _ = run.call(:stop)
  run.advance_to(30_000)
  expect run.members().all(member => member.strokes == 3)
  expect run.motion().velocity.length() < 0.1
}

test "a stroke takes 1.1 s" {
  strokes =
    [500, 510, 1600, 1610, 2700, 2710].map(ms => on_still_water(:forward, ms).members()[0].strokes)
  expect strokes == [0, 1, 1, 2, 2, 3]
}

test "a paddler who has heard a call pulls as hard whatever their attention" {
  vague = six_alike().map(person => Person { ..person, attention: 0.999 })
  expect on_still_water(:forward, 5000, vague).motion() == on_still_water(:forward, 5000).motion()
}

test "repeating a call adds no power" {
  var nagged = start(steady(0.0))
  for time_ms in 100..=5000 by 100 {
    _ = nagged.call(:forward)
    nagged.advance_to(time_ms)
  }

  expect nagged.motion() == on_still_water(:forward, 5000).motion()
}

test "the crew shifts when it's told to lean, paddle or get down" {
  sitting = on_still_water(:stop, 2000).members()[2].position.y
  expect on_still_water(:forward, 2000).members()[2].position.y > sitting + 0.1
  expect on_still_water(:get_down, 2000).members()[2].position.y < sitting - 0.1

  expect on_still_water(:lean_left, 2000).members().all(member => member.position.y > 0.1)
  expect on_still_water(:lean_right, 2000).members().all(member => member.position.y < -0.1)
}

test "each person is shown in their own row, and takes time to move across it" {
  run = on_still_water(:stop, 0)
  for index, member in run.members() {
    tube = run.sections()[index].position
    expect member.position.x.is_near(tube.x, 1e-9) and 0.5 < member.position.y / tube.y < 1.0
  }

  across = [600, 900, 1200].map(ms => on_still_water(:lean_right, ms).members()[2].position.y)
  expect across[0] > 0.0 > across[1] > across[2]
}
