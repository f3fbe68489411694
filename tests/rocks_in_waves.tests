// What a rock does to a crew's brace: nothing if it's a graze, and the brace is gone if it's a hard
// strike.
import random { Rng }

import /rapid { Run }
import /src/person { Person }
import /src/plane { vec }
import /src/river { River, Rock, Wave }
import /src/samples { crest_at, draw, one_wave, six_alike, steady }
import /src/timeline { Command }
import ./runs { bow_first, fallen, is_on_wave, run_to, start }

// The usual crew paddles square into an ordinary wave, which has a rock on its crest.
fn past_rock_at(y: F64) -> Run {
  rock = Rock { center: vec(40.0, y), radius: 1.0 }
  run_to(start(River { ..one_wave(3.0, 0.8), rocks: [rock] }, bow_first, :forward))
}

test "grazing a rock in a wave shows as a hit, and loses nobody" {
  run = past_rock_at(each(1.99, 1.95, 1.9))
  expect run.trouble().rocks_hit > 0 and fallen(run) == []
}

test "striking a rock in a wave head on loses everyone" {
  expect fallen(past_rock_at(0.0)).size == 6
}

// Six who are alike, so that they paddle straight.
fn draw_even_crew(edit rng: Rng) -> List<Person> {
  (mass, strength) = (draw(edit rng, 50.0, 120.0), draw(edit rng, 70.0, 150.0))
  six_alike().map(person => Person { ..person, mass, strength })
}

// The rock reaches no more than 10 cm into the raft's path, so it meets the side of a tube at a
// shallow angle, and at well under 2 m/s.
test "a graze before, in or after a wave never costs a crew that paddled square" {
  set_time_limit(120s)
  var rng = random.new(1), grazes = 0
  for _ in 0..200 {
    (speed, height) = (draw(edit rng, 2.0, 3.5), draw(edit rng, 0.6, 1.0))
    radius = if rng.chance(0.8) { draw(edit rng, 0.1, 2.0) } else { 100.0 }
    y = (1.0 + radius + draw(edit rng, -0.1, 0.015)) * if rng.chance(0.5) { 1.0 } else { -1.0 }
    rock = Rock { center: vec(draw(edit rng, 35.0, 43.0), y), radius }

    river = River { ..one_wave(speed, height), rocks: [rock] }
    run = run_to(start(river, bow_first, :forward, draw_even_crew(edit rng)), 20_000)
    if run.trouble().rocks_hit > 0 { grazes += 1 }
    expect fallen(run) == []
  }

  expect grazes >= 180
}

// The very foot of this swell hardly moves the raft, but it's high enough to earn a full brace.
fn swell_from(x: F64) -> Wave { crest_at(x + 100.0, 1.0, reach: 100.0) }

test "a brace saves nobody from a hard strike, whether it's earned just before it or just after" {
  set_time_limit(120s)
  var rng = random.new(2), lost_before = 0, lost_after = 0
  for _ in 0..300 {
    radius = draw(edit rng, 0.1, 2.0)
    rock = Rock { center: vec(8.0 + radius, draw(edit rng, -0.5, 0.5)), radius }
    flat = River { ..steady(draw(edit rng, 2.5, 6.0)), rocks: [rock] }
    river = River { ..flat, waves: [swell_from(7.75 + draw(edit rng, -0.2, 0.3))] }
    (people, command) =
      (draw_even_crew(edit rng), if rng.chance(0.7) { Command.forward } else { :get_down })

    var run = start(river, bow_first, command, people)
    while run.trouble().rocks_hit == 0 { run.advance_to(run.now_ms() + 10) }
    is_before = is_on_wave(run)
    run.advance_to(run.now_ms() + 1000)

    lost = fallen(run_to(start(flat, bow_first, command, people), run.now_ms())).sorted()
    expect fallen(run).sorted() == lost
    if is_before { lost_before += lost.size } else if is_on_wave(run) { lost_after += lost.size }
  }

  expect lost_before >= 200 and lost_after >= 200
}
