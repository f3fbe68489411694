// Carries a flexible raft through a rapid, while its crew answers the guide late and unevenly.
// Lengths are in meters, masses in kg, and angles in radians, counterclockwise from +x.
part src/step, src/tries

import ./src/balance { Balance }
import ./src/boat { Boat, Seat }
import ./src/crew { Crew, DrillError, SeatingError, has_heard }
import ./src/debrief { Debrief, Lesson, Retriable, Timing, TimingError, Way }
import ./src/fall { Fall, falls_in }
import ./src/hull { Hull, Load }
import ./src/meeting { Meeting }
import ./src/person { Person }
import ./src/pin { Pin, holds_against }
import ./src/plane { Vec, is_on_earth }
import ./src/river { River }
import ./src/tick { tick_ms }
import ./src/timeline { Call, Command, Event, Incident }
import ./src/trouble { Trouble, last_new_trouble_ms }

// Where the raft begins, drifting with the current, and which way its bow points.
pub data Launch { position: Vec, heading: F64 } where is_on_earth(position), heading.abs() <= 1000.0

// `on_rock` has the position in the river's list of a rock that the launch would put the raft on.
pub type SetupError = seating(SeatingError) | on_rock(Size)

// `past_longest_run` usually means that the trainer passed the time of day.
pub type ClockError = goes_backward | past_longest_run

// A run may last for 24 hours, so that a wrong time is refused and doesn't hang the trainer.
export const longest_run_ms = 86_400_000

export const command_count = Command.all.size

// Where the raft is and how it's moving. `heading` is from -pi to pi, and `spin` is in rad/s.
// `tilt` is positive when its left tube is down, and is pi or -pi once it has flipped. `bend` is
// how far its sections typically are from their places in a rigid raft.
pub data Motion { position: Vec, velocity: Vec, heading: F64, spin: F64, tilt: F64, bend: F64 }

// What trouble the raft is in. `pinned_on` is a position in the river's list of rocks, and `water`
// is the liters that it has shipped.
pub data Condition { pinned_on: Size?, water: F64, is_swamped: Bool, is_flipped: Bool }

// The middle of a section of tube, and how far waves have raised it.
pub data Section { position: Vec, lift: F64 }

// A paddler as the trainer would draw them. `seat` is none for someone who's in the water.
// `position` is where their weight is, `doing` is the call that they're acting on, and `strokes`
// counts those that they've begun.
pub data Member { seat: Seat?, position: Vec, doing: Call?, strokes: Size }

// One trip down a rapid. A debrief's tries share its river, since a map can be large.
pub type Run {
  river: Frozen<River>,
  outset: Outset,
  hull: Hull,
  crew: Crew,
  balance: Balance = Balance.new(),
  meeting: Meeting = Meeting.new(),
  pin: Pin = Pin.new(),
}
  // **Pinned only while held.**
  claim if @pin.rock is some(rock) { holds_against(@hull, @river, rock) }
  // Nobody sits in a raft that has flipped, or is pulled back into it.
  claim every pub method {
    if (old self).is_empty_if_flipped() { @is_empty_if_flipped() }
  }
  // Nobody gets back aboard but in a tick.
  claim every pub method except [advance_to] { @crew.keeps_swimmers_of(old @crew) }
  // Nothing changes what a try begins from.
  claim every method {
    identical(@river, old @river) and identical(@outset, old @outset)
  }

spec fn Run.is_empty_if_flipped(self) -> Bool { not @balance.is_flipped or @crew.is_all_swimming() }

// The `seed` decides who misses which call, so use the same one to try a run again.
export fn Run.new(river: River, boat: Boat, people: [Person], launch: Launch, seed: u64) -> Run
    fails SetupError {
  claim if succeeds { not result.balance.is_flipped }

  // A try begins just as the run itself did.
  claim if succeeds {
    identical(result, Run.at_launch(result.river, result.outset))
  }

  crew = Crew.new(people, boat, seed) catch error { fail SetupError.seating(error) }
  hull = Hull.new(boat, river, launch.position, launch.heading)
  if river.rocks.find_where(rock => hull.overlaps(rock)) is some(rock) { fail :on_rock(rock) }
  Run.at_launch(Frozen.of(river), Outset { hull, crew })
}

// The run's clock, in milliseconds since the launch.
export fn Run.now_ms(self) -> Int { @crew.now_ms }

// Carries the run on until its clock reads `time_ms`. Call it once a frame, at any rate.
export fn Run.advance_to(edit self, time_ms: Int) fails ClockError {
  claim succeeds == (old @now_ms() <= time_ms <= longest_run_ms)
  claim if succeeds { @now_ms() == time_ms } else { identical(self, old self) }

  // **Any frame rate.** Ticks end on the multiples of 10 ms, and each is worked out once, in order.
  claim before Run.step(run, end_ms) { end_ms == (run.now_ms() / 10 + 1) * 10 }
  claim if succeeds { Run.step.calls.size == time_ms / 10 - old @now_ms() / 10 }

  if time_ms < @crew.now_ms { fail :goes_backward }
  if time_ms > longest_run_ms { fail :past_longest_run }

  for tick in @crew.now_ms / tick_ms..time_ms / tick_ms { @step((tick + 1) * tick_ms) }
  @crew.set_clock(time_ms)
}

// Shouts a command at the time that the run's clock shows, so advance the run first.
export fn Run.call(edit self, command: Command) -> Call {
  claim result.command == command and result.at_ms == @now_ms()

  // The guide has to shout over the river where the raft is.
  claim before Crew.call(_, _, noise) {
    identical(noise, (old @river).noise_at(old @hull.frame.position))
  }

  @crew.call(command, @river.noise_at(@hull.frame.position))
}

// Sends one person swimming at the time that the run's clock shows, so advance the run first.
// `paddler` is their position in the crew.
export fn Run.drill(edit self, paddler: Int) fails DrillError {
  claim succeeds == (old @crew.paddlers.get(paddler) is some(named) and named.state is :seated(_))
  claim if fails { identical(self, old self) }

  // **Just the one who's named.** Nobody else is touched, and nor is the raft or the clock.
  claim if succeeds { @crew.paddlers[paddler].state is :swimming(_) }
  claim every other, before in old @crew.paddlers {
    other == paddler or identical(@crew.paddlers[other], before)
  }

  claim identical(self, Run { ..old self, crew: @crew }) and @now_ms() == old @now_ms()

  @crew.drill(paddler, @hull)
}

export fn Run.motion(self) -> Motion {
  frame = @hull.frame
  Motion {
    position: frame.position,
    velocity: frame.velocity,
    heading: frame.forward.y.atan2(frame.forward.x),
    spin: frame.spin,
    tilt: @balance.tilt(),
    bend: @hull.bend(),
  }
}

export fn Run.condition(self) -> Condition {
  claim if result.pinned_on is some(rock) { holds_against(@hull, @river, rock) }
  claim result.pinned_on == @pin.rock
  claim result.is_swamped == @balance.is_swamped and result.is_flipped == @balance.is_flipped

  Condition {
    pinned_on: @pin.rock,
    water: @balance.water,
    is_swamped: @balance.is_swamped,
    is_flipped: @balance.is_flipped,
  }
}

// Each section of tube, from bow to stern, with each row's left before its right.
export fn Run.sections(self) -> List<Section> {
  @hull.sections.map(section => Section { position: section.position, lift: section.lift })
}

// The crew, in the order that they were given.
export fn Run.members(self) -> List<Member> {
  // What the trainer is shown keeps the crew's rules.
  claim result.size == @crew.paddlers.size
  claim every i, a in result {
    every j, b in result { i == j or a.seat is none or a.seat != b.seat }
  }

  claim every index, paddler in @crew.paddlers {
    match result[index].seat {
      some(seat) => paddler.state is :seated(_) and seat == paddler.person.seat
      none => paddler.state is :swimming(_)
    }
  }

  claim every index, member in result {
    if member.doing is some(call) {
      member.seat is not none
        and has_heard(@crew.timeline, index, call)
        and @now_ms() >= call.at_ms + @crew.paddlers[index].person.delay_ms
    }
  }

  @crew.paddlers.map(paddler => Member {
    seat: if paddler.state is :seated(_) { paddler.person.seat } else { none },
    position: paddler.position(@hull),
    doing: paddler.doing(),
    strokes: paddler.strokes,
  })
}

// What has happened, oldest first, without the first `skip` events. The timeline only grows, so a
// trainer can skip those that it has already shown.
export fn Run.timeline(self, skip: Size) -> List<Event> {
  claim if skip <= @crew.timeline.size { result == @crew.timeline[skip..] }

  copy @crew.timeline[min(skip, @crew.timeline.size)..]
}

// How badly the run has gone, from its launch up to its clock.
export fn Run.trouble(self) -> Trouble { Trouble.of(@crew.timeline) }

// Each fall so far, in the timeline's order, with what that person had made of the last call.
export fn Run.falls(self) -> List<Fall> { falls_in(@crew.timeline, @people()) }

fn Run.people(self) -> List<Person> { @crew.paddlers.map(paddler => paddler.person) }

// How late a call was, and how much later it could have been. It takes up to 60 tries, each of
// which is the whole run again.
export fn Run.timing(self, number: Int, way: Way) -> Timing fails TimingError {
  claim succeeds == (0 <= number < @calls().size)

  @debrief().timing(number, way)
}

// The late call that it would have helped most to make earlier, if any was late. It takes up to 60
// tries for each call, and none for a call that came 3 s or more after the last new trouble.
export fn Run.lesson(self) -> Lesson? {
  // **A debrief tells the truth.** The run has that trouble when it's retried with those calls.
  claim if result is some(lesson) {
    @trouble_with(lesson.calls) == lesson.trouble and lesson.trouble < @trouble()
  }

  // **No worse off later.** Following it doesn't just put off something worse.
  claim if result is some(lesson) {
    @retried(lesson.calls).played_on().trouble() <= @played_on().trouble()
  }

  @debrief().lesson(last_new_trouble_ms(@crew.timeline))
}
