import ./src/plane { vec }
import ./src/samples { eddy_line, paddle_raft, steady }

const bow_first = Launch { position: vec(0.0, 0.0), heading: 0.0 }

test "the motion is that of a raft on the current" {
  var run = Run.new(steady(2.0), paddle_raft, Launch { position: vec(5.0, 1.0), heading: 0.5 })
  run.advance_to(3000)

  expect (run.motion().position - vec(11.0, 1.0)).length() < 1e-9
  expect (run.motion().velocity - vec(2.0, 0.0)).length() < 1e-9
  expect run.motion().heading.is_near(0.5, 1e-9)
}

test "the frame rate doesn't change the run" (frames: List<u8>) {
  var framed = Run.new(eddy_line(3.0, 0.0), paddle_raft, bow_first)
  var at_once = copy framed
  for ms in frames { framed.advance_to(framed.now_ms() + ms) }
  at_once.advance_to(framed.now_ms())
  expect framed == at_once
}

test "a bad time is refused, and changes nothing" {
  var run = Run.new(steady(2.0), paddle_raft, bow_first)
  run.advance_to(105)
  before = copy run

  expect run.advance_to(104) fails :goes_backward
  expect run.advance_to(longest_run_ms + 1) fails :past_longest_run
  expect run == before
}
