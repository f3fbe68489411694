import math { pi }

import ./src/boat { Side }
import ./src/samples {
  eddy_line, four_amidships, one_rock, one_wave, paddle_raft, person_at, six_alike, steady,
}
import ./src/timeline { Answer }
import ./tests/runs {
  angled, bow_first, broadside, expect_no_head_start, incidents, on_still_water, run_to, start,
  swimmers, with_calls,
}

// How far each tube is from a rock. A trainer can't see this, so it's here for those in tests/.
pub fn gaps_to_rock(run: Run, rock: Int) -> List<F64> {
  run.hull.approaches(run.river.rocks[rock]).map(tube => tube.gap)
}

fn Run.snapshot(self) -> (Int, Motion, Condition, List<Section>, List<Member>, List<Event>) {
  (@now_ms(), @motion(), @condition(), @sections(), @members(), @timeline(0))
}

test "the frame rate doesn't change the run" (frames: List<u8>) {
  var framed = start(eddy_line(3.0, 0.0))
  _ = framed.call(:turn_left)
  var at_once = copy framed
  for ms in frames { framed.advance_to(framed.now_ms() + ms) }
  at_once.advance_to(framed.now_ms())
  expect framed.snapshot() == at_once.snapshot()
}

test "a bad time is refused, and changes nothing" {
  var run = start(steady(2.0))
  run.advance_to(105)
  before = run.snapshot()

  expect run.advance_to(104) fails :goes_backward
  expect run.advance_to(longest_run_ms + 1) fails :past_longest_run
  expect run.snapshot() == before
}

test "a trainer can skip the events that it has seen" {
  run = on_still_water(:forward, 1000)
  expect run.timeline(0).size == 13
  expect run.timeline(7) == run.timeline(0)[7..]
  expect run.timeline(each(13, 99)).is_empty()
}

test "a hard hit throws people out, and a soft one doesn't" {
  var soft = start(one_rock(2.0)), hard = start(one_rock(3.5))
  soft.advance_to(5000)
  hard.advance_to(5000)
  expect incidents(soft).has(:hit_rock(0)) and swimmers(soft) == []

  expect swimmers(hard).size > 0
  for index, member in hard.members() {
    expect (member.seat is none) == hard.timeline(0).any(event => event.what == :overboard(index))
  }
}

// The bow meets the rock after about 1,390 ms, and the crew takes 500 ms to respond.
test "getting down saves the crew, but only if it's called early enough" {
  lost = [800, 1000].map(call_ms => {
    swimmers(run_to(with_calls(start(one_rock(3.5)), [(:get_down, call_ms)]), 3000)).size
  })

  expect lost[0] == 0 and lost[1] > 0
}

test "a big wave throws the weak before the strong" {
  people = six_alike().map(person => {
    Person { ..person, strength: if person.seat.side == :left { 20.0 } else { 300.0 } }
  })

  var run = start(one_wave(5.0, 0.7, x: 15.0), people: people)
  run.advance_to(6000)
  expect run.members().map(member => member.seat is none) == [true, false, true, false, true, false]
}

test "someone who's thrown goes over their own side" {
  side = each(Side.all)
  var run =
    start(one_wave(5.0, 0.7, x: 15.0), people: [Person { ..person_at(1, side), strength: 20.0 }])
  while swimmers(run) == [] and run.now_ms() < 6000 { run.advance_to(run.now_ms() + 10) }
  run.advance_to(run.now_ms() + 500)
  expect (run.members()[0].position - run.motion().position).y * side.across > 1.0
}

test "a swimmer drops what they were told, misses new calls and takes no strokes" {
  var run = start(one_rock(4.0), people: [person_at(0, :left)])
  _ = run.call(:forward)
  run.advance_to(1000)
  _ = run.call(:back)
  run.advance_to(2000)
  expect swimmers(run).size == 1

  seen = run.timeline(0).size
  call = run.call(:forward)
  run.advance_to(20_000)
  expect run.timeline(seen)[1].what == :missed(Answer { paddler: 0, call })
  expect run.timeline(0).count(event => event.what is :responded(_)) == 1
  expect run.members()[0].strokes == 1 and run.members()[0].doing is none
  expect run.crew.loads().is_empty()
}

test "a lean tips the raft that way, and ships nothing on still water" {
  left = on_still_water(:lean_left, 5000)
  expect 0.2 < left.motion().tilt < 0.35 and left.condition().water == 0.0
  expect on_still_water(:lean_right, 5000).motion().tilt.is_near(-left.motion().tilt, 1e-9)
}

test "a heavier person tips the raft further" {
  tilts = [40.0, 120.0].map(mass => {
    people: List<Person> = [Person { ..person_at(1, :left), mass }, person_at(1, :right)]
    on_still_water(:stop, 5000, people).motion().tilt
  })

  expect tilts[0] < -0.02 and tilts[1] > 0.02
}

// The raft meets the rock with its right side after about 2,400 ms.
fn broadside_on_rock(command: Command, call_ms: Int) -> Run {
  launched = start(one_rock(2.5), broadside, people: four_amidships())
  run_to(with_calls(launched, [(command, call_ms)]), 25_000)
}

test "leaning toward a rock in time keeps a pinned raft dry, and its crew aboard" {
  run = broadside_on_rock(:lean_right, 1000)
  expect incidents(run) == [:hit_rock(0), :pinned(0)]
  expect run.condition().water == 0.0 and swimmers(run) == []
  expect swimmers(broadside_on_rock(:lean_right, 2400)).size > 0
}

test "leaning away from the rock flips the raft, and a flip leaves nobody aboard" {
  run = broadside_on_rock(:lean_left, 1000)
  expect run.condition().is_flipped and run.motion().tilt == pi
  expect incidents(run).count(incident => incident == :flipped) == 1
  expect swimmers(run).size == 4
}

test "a raft that flips to its right has a tilt of -pi" {
  launched = start(one_rock(2.5), angled(-90.0), people: four_amidships())
  run = run_to(with_calls(launched, [(:lean_right, 1000)]), 25_000)
  expect run.condition().is_flipped and run.motion().tilt == -pi
}

test "a flipped raft can be pinned, and the guide can still call" {
  var run = broadside_on_rock(:lean_left, 1000)
  expect run.condition()
    == Condition { pinned_on: 0, water: 0.0, is_swamped: false, is_flipped: true }

  seen = run.timeline(0).size
  _ = run.call(:pull_in)
  run.advance_to(40_000)
  expect run.timeline(seen).count(event => event.what is :missed(_)) == 4
  expect swimmers(run).size == 4
}

// Rule 8 is about grip, and doesn't promise the best outcome.
test "getting down is no help against a flip that leaning toward the rock would prevent" {
  expect broadside_on_rock(:get_down, 1000).condition().is_flipped
}

fn through_big_wave(drain: F64) -> Run {
  boat = Boat { ..paddle_raft, drain }
  run_to(start(one_wave(3.5, 1.1, x: 15.0), bow_first, :get_down, boat: boat), 60_000)
}

test "a big wave swamps a raft, and only a self-bailing one drains" {
  expect incidents(through_big_wave(30.0)) == [:swamped, :drained]
  expect through_big_wave(30.0).condition().water == 0.0
  expect incidents(through_big_wave(0.0)) == [:swamped]
}

test "a raft is swamped from when it's half full until it has drained to a quarter" {
  full = 1290.0  // 15 cm of water, over 4.3 m by 2 m.
  var run = start(one_wave(3.5, 1.1, x: 15.0)), is_swamped = false
  _ = run.call(:get_down)
  for ms in 10..=60_000 by 10 {
    run.advance_to(ms)
    water = run.condition().water
    if water >= full / 2.0 { is_swamped = true }
    if water < full / 4.0 { is_swamped = false }
    expect water <= full and run.condition().is_swamped == is_swamped
  }

  expect incidents(run) == [:swamped, :drained]
}

test "a swamped raft is slower to paddle" {
  speeds = [0.0, 1000.0].map(drain => {
    var run = through_big_wave(drain)
    _ = run.call(:forward)
    run.advance_to(65_000)
    run.motion().velocity.x - 3.5
  })

  expect 0.0 < speeds[0] < 0.6 * speeds[1]
}

test "a wave ships more water from the side than over the bow" {
  shipped = [bow_first, broadside].map(launch => {
    var run = start(one_wave(3.5, 0.7, x: 15.0), launch)
    run.advance_to(6000)
    run.condition().water
  })

  expect shipped[1] > shipped[0] + 200.0
}

// They stopped paddling short of a wave, which has thrown out person 0, who is weak, and left
// person 1, who is strong.
fn after_losing_one(helper_attention: F64 = 1.0) -> Run {
  people: List<Person> = [
    Person { ..person_at(1, :left), strength: 20.0 },
    Person { ..person_at(1, :right), strength: 300.0, attention: helper_attention },
  ]

  launched = start(one_wave(5.0, 0.7, x: 15.0), people: people)
  run = run_to(with_calls(launched, [(:forward, 0), (:stop, 1000)]), 5000)
  expect run.members().map(member => member.seat is none) == [true, false]
  run
}

test "a swimmer is pulled into their own seat, and then sits until the next call" {
  var run = after_losing_one()
  strokes = run.members()[0].strokes
  _ = run.call(:pull_in)
  run.advance_to(40_000)

  expect run.timeline(0).last()?.what == :pulled_in(0)
  member = run.members()[0]
  expect member.seat == person_at(1, :left).seat
    and member.doing is none
    and member.strokes == strokes

  _ = run.call(:forward)
  run.advance_to(41_000)
  expect run.members()[0].strokes == strokes + 1
}

test "a swimmer stays in the water unless someone has heard the call to pull them in" {
  var uncalled = after_losing_one(), unheard = after_losing_one(helper_attention: 0.0)
  _ = unheard.call(:pull_in)
  uncalled.advance_to(40_000)
  unheard.advance_to(40_000)
  expect swimmers(uncalled).size == 1 and swimmers(unheard).size == 1
}

test "nobody helps a swimmer, or stops helping, until their delay has passed" {
  var run = after_losing_one()
  expect_no_head_start(run, :pull_in)
  _ = run.call(:pull_in)
  run.advance_to(5500)
  expect_no_head_start(run, :stop)
}

test "a run that's retried with its own calls comes out the same" (gaps: List<(u8, Command)>) {
  people = six_alike().map(person => Person { ..person, attention: 0.8 })
  var run =
    start(River { ..one_wave(3.5, 1.1, x: 15.0), rocks: one_rock(3.5).rocks }, people: people)
  for (gap_ms, command) in gaps {
    run.advance_to(run.now_ms() + gap_ms)
    _ = run.call(command)
  }

  expect run.retried(run.calls()).snapshot() == run.snapshot()
  run.advance_to(run.now_ms() + 2005)
  expect run.retried(run.calls()).snapshot() == run.snapshot()
}

test "a try makes a call that's at the clock, and never one that's past it" {
  run = on_still_water(:forward, 1005)
  calls = [
    Call { number: 0, command: :back, at_ms: 1005 },
    Call { number: 1, command: :stop, at_ms: 1006 },
  ]
  expect run.retried(calls).calls() == calls[..1] and run.retried(calls).now_ms() == 1005
}

test "a try has each drill at its own time, up to one that's at the clock" {
  var run = start(steady(2.0))
  _ = run.call(:pull_in)
  for (at_ms, paddler) in [(0, 4), (0, 1), (1005, 3), (9000, 3)] {
    run.advance_to(at_ms)
    run.drill(paddler)
  }

  expect run.retried(run.calls()).snapshot() == run.snapshot()

  // With this call never made, nobody is pulled in, so the last drill is refused.
  again = run.retried([Call { number: 0, command: :pull_in, at_ms: 9001 }])
  expect again.now_ms() == 9000
    and again.timeline(0) == [
      Event { at_ms: 0, what: :drill(4) },
      Event { at_ms: 0, what: :drill(1) },
      Event { at_ms: 1005, what: :drill(3) },
    ]
}

test "a run is played on for 30 s, or up to the 24-hour limit" {
  var run = on_still_water(:forward, 1005)
  expect run.played_on().snapshot() == on_still_water(:forward, 31_005).snapshot()

  run.crew.set_clock(longest_run_ms - each(0, 1, 29_999, 30_000))
  expect run.played_on().now_ms() == longest_run_ms
}
