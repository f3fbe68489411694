// Answers that could surprise a trainer, which the owner has chosen to keep. README.md lists them.
import /src/person { Person }
import /src/plane { vec }
import /src/river { River, Rock, Wave }
import /src/samples { crest_at, person_at, steady }
import ./runs { angled, bow_first, fallen, run_to, start }

test "each piece of a crest is its own wave" {
  pair: List<Person> = [person_at(0, :left, strength: 70.0), person_at(0, :right, strength: 70.0)]
  whole = crest_at(8.0, 1.0)
  expect fallen(
    run_to(start(River { ..steady(1.3), waves: [whole] }, angled(10.0), :forward, pair))
  ) == []

  waves: List<Wave> = [Wave { ..whole, end: vec(8.0, 0.0) }, Wave { ..whole, start: vec(8.0, 0.0) }]
  expect run_to(start(River { ..steady(1.3), waves }, angled(10.0), :forward, pair))
    .condition().is_flipped
}

test "a raft that's stuck just past a gap's narrowest point isn't pinned" {
  rocks: List<Rock> = [1.4875, -1.4875].map(y => Rock { center: vec(12.0, y), radius: 0.5 })
  run = run_to(start(River { ..steady(3.0), rocks }))
  expect run.motion().velocity.length() < 0.01 and not run.trouble().was_pinned
}

test "a raft that slides around a rock slowly enough is pinned" {
  rock = Rock { center: vec(10.0, 1.5), radius: 2.0 }
  run = run_to(start(River { ..steady(1.0), rocks: [rock] }))
  expect run.trouble().was_pinned and run.motion().position.x > 20.0
}

test "a fall is put down to the last call, even if that repeats the one before" {
  rock = Rock { center: vec(40.0, 0.0), radius: 2.0 }
  var run = run_to(start(River { ..steady(6.0), rocks: [rock] }, bow_first, :get_down), 5900)
  repeat = run.call(:get_down)
  falls = run_to(run, 7000).falls()
  expect falls.size == 6
  for fall in falls {
    expect fall.last_call?.call == repeat and fall.last_call?.uptake is some(:waiting(_))
  }
}
