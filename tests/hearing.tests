// Who hears a call, and how long it is before they act on it.
import /rapid { Launch, Run }
import /src/person { Person }
import /src/plane { vec }
import /src/river { River }
import /src/samples { one_wave, paddle_raft, person_at, steady }
import /src/timeline { Command }
import ./runs { bow_first, expect_no_head_start, on_still_water, start }

test "nothing moves until the crew's delay has passed" {
  var uncalled = start(steady(0.0))
  uncalled.advance_to(500)
  expect on_still_water(:forward, 500).motion() == uncalled.motion()
  expect on_still_water(:forward, 600).motion().velocity.x > 0.0
}

test "a crew keeps to one call until their delay for the next has passed" {
  expect_no_head_start(on_still_water(each(Command.all), 700), each(Command.all))
}

// Makes a thousand calls at once, and lists whether one person heard each.
fn hearing(edit run: Run, who: Int, command: Command = :stop) -> List<Bool> {
  seen = run.timeline(0).size
  for _ in 0..1000 { _ = run.call(command) }
  run.timeline(seen).filter_map(event => match event.what {
    :heard(answer) | :missed(answer) if answer.paddler == who => some(event.what is :heard(_))
    else => none
  })
}

fn distracted(row: Int) -> Person { Person { ..person_at(row, :left), attention: 0.5 } }

fn heard_at(river: River, x: F64) -> Int {
  var run = start(river, Launch { position: vec(x, 0.0), heading: 0.0 }, people: [distracted(1)])
  hearing(edit run, 0).count(has_heard => has_heard)
}

// A current of 5 m/s, or a wave of 0.5 m, squares the chance of hearing.
test "fast water and waves make a paddler miss calls" {
  expect 450 < heard_at(steady(0.0), 15.0) < 550
  expect 210 < heard_at(steady(5.0), 15.0) < 290
  expect 210 < heard_at(one_wave(0.0, 0.5, x: 15.0), 15.0) < 290
  expect 95 < heard_at(one_wave(5.0, 0.5, x: 15.0), 15.0) < 155
  expect 15 < heard_at(one_wave(10.0, 1.0, x: 15.0), 15.0) < 50
  expect heard_at(one_wave(0.0, 0.5, x: 15.0), 0.0) == heard_at(steady(0.0), 0.0)
}

test "the seed and a call's number fix a paddler's luck" {
  var first = start(steady(1.0), people: [distracted(1)])
  var later = copy first
  var reseeded = Run.new(steady(1.0), paddle_raft, [distracted(1)], bow_first, 2)
  later.advance_to(3000)

  luck = hearing(edit first, 0)
  expect hearing(edit later, 0, :forward) == luck and hearing(edit reseeded, 0) != luck
}

test "one person's fall doesn't change what another hears" {
  luck = [20.0, 300.0].map(strength => {
    people: List<Person> = [
      Person { ..distracted(1), strength },
      Person { ..distracted(2), strength: 300.0 },
    ]

    var run = start(one_wave(5.0, 0.7, x: 15.0), people: people)
    run.advance_to(6000)
    expect run.members().map(member => member.seat is none) == [strength == 20.0, false]
    hearing(edit run, 1)
  })

  expect luck[0] == luck[1]
}
