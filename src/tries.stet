// Makes the tries that a debrief asks for. A try is the same run again from its launch, with other
// calls. src/debrief.stet chooses those calls, and picks among the tries.
part of rapid

// How far past the clock a debrief looks, for trouble that an earlier call would only put off.
const play_on_ms = 30_000

// The raft and the crew as they were at the launch, before any call.
type Outset { hull: Hull, crew: Crew }

// Something that the trainer does in a try, and when.
type Cue { at_ms: Size, action: Action }
type Action = call(Command) | drill(Size)

fn Run.at_launch(take river: Frozen<River>, take outset: Outset) -> Run {
  Run { river, hull: outset.hull, crew: outset.crew, outset }
}

fn Run.debrief(self) -> Debrief<Run> { Debrief { run: self, calls: @calls(), trouble: @trouble() } }

Run is Retriable {
  fn trouble_with(self, calls: [Call]) -> Trouble {
    claim result == @retried(calls).trouble()

    @retried(calls).trouble()
  }

  fn holds_up(self, calls: [Call]) -> Bool {
    @retried(calls).played_on().trouble() <= @played_on().trouble()
  }
}

// The same run again from its launch, up to the same clock, with these calls in place of its own.
// One that's past the clock is never made.
fn Run.retried(self, calls: [Call]) -> Run {
  claim result.now_ms() == @now_ms()

  var again = Run.at_launch(@river, @outset)
  for cue in @cues(calls) {
    if cue.at_ms > @now_ms() { break }
    again.advance_to(cue.at_ms) catch _ { panic("a try's cues are in order") }
    match cue.action {
      :call(command) => _ = again.call(command)
      :drill(paddler) => again.drill(paddler) catch error {
        // With other calls they may be in the water already, and a new run would refuse it too.
        if error != :already_in_water { panic("a try has the same crew") }
      }
    }
  }

  again.advance_to(@now_ms()) catch _ { panic("a run's own clock is in range") }
  again
}

// These calls and the run's own drills, in order of time. In one millisecond the calls come first,
// which changes no trouble, since it's all one whether a swimmer forgot a call or missed it.
fn Run.cues(self, calls: [Call]) -> List<Cue> {
  // **Drills stay put.** A try has just the run's own, each at its own time.
  claim every at_ms: Size, paddler: Size {
    result.has(Cue { at_ms, action: :drill(paddler) })
      == @crew.timeline.has(Event { at_ms, what: :drill(paddler) })
  }

  var cues = calls.map(call => Cue { at_ms: call.at_ms, action: :call(call.command) })
  for Event { at_ms, what } in @crew.timeline {
    if what is :drill(paddler) { cues.push(Cue { at_ms, action: :drill(paddler) }) }
  }

  cues.sorted_by(cue => cue.at_ms)
}

// The calls that have been made, in order.
fn Run.calls(self) -> List<Call> {
  @crew.timeline.filter_map(event => if event.what is :called(call) { call } else { none })
}

// The run as it would be 30 s from now, or at the 24-hour limit, with no further calls or drills.
fn Run.played_on(self) -> Run {
  claim result.now_ms() == min(@now_ms() + 30_000, 86_400_000)

  var later = copy self
  later.advance_to(min(@now_ms() + play_on_ms, longest_run_ms)) catch _ {
    panic("a run's own clock is in range")
  }

  later
}
