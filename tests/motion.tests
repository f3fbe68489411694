// How currents and waves carry the raft.
import /rapid { Launch }
import /src/plane { vec }
import /src/samples { eddy_line, one_wave, steady }
import ./runs { broadside, start }

test "the motion is that of a raft on the current" {
  var run = start(steady(2.0), Launch { position: vec(5.0, 1.0), heading: 0.5 })
  run.advance_to(3000)

  expect (run.motion().position - vec(11.0, 1.0)).length() < 1e-9
  expect (run.motion().velocity - vec(2.0, 0.0)).length() < 1e-9
  expect run.motion().heading.is_near(0.5, 1e-9)
}

test "the motion's spin and bend are those of the sections" {
  var run = start(eddy_line(5.0, -2.0), broadside)
  run.advance_to(500)
  before = run.motion()
  run.advance_to(510)

  expect before.spin > 0.3 and before.bend > 0.001
  expect ((run.motion().heading - before.heading) / 0.01).is_near(run.motion().spin, 0.01)
}

test "a wave lifts the bow before the stern" {
  var run = start(one_wave(3.0, 0.4, x: 15.0))
  run.advance_to(4300)
  expect run.sections()[0].lift > 0.3 and run.sections()[7].lift == 0.0
}

test "a wave that stalls a drifting raft lets a paddled one through" {
  var drifting = start(one_wave(1.2, 0.6, x: 15.0), broadside)
  var paddled = start(one_wave(1.2, 0.6, x: 15.0))
  _ = paddled.call(:forward)
  drifting.advance_to(30_000)
  paddled.advance_to(15_000)
  expect drifting.motion().position.x < 15.0 and paddled.motion().position.x > 20.0
}
