// The people in the raft: what they hear, and when they act on it. The crew keeps the run's clock
// and its timeline, so that the rules that tie those to the paddlers can be stated in one place.
import random

import ./balance { Balance }
import ./boat { Boat }
import ./hull { Hull, Load }
import ./meeting { Brace }
import ./paddler { Paddler }
import ./person { Person }
import ./plane { Vec }
import ./river { River }
import ./timeline { Answer, Call, Command, Event, Incident }

// Each case holds the position in the crew of the person who can't be seated.
pub type SeatingError = no_such_seat(Size) | seat_taken(Size)

pub type DrillError = no_such_person | already_in_water

pub type Crew {
  pub readonly paddlers: List<Paddler>,
  pub readonly timeline: List<Event> = [],
  pub readonly now_ms: Size = 0,
  call_count: Size = 0,
  luck: random.Rng,
}
  // **Heard first.** Whatever a paddler has in mind, the timeline shows that they heard it.
  claim every index, paddler in @paddlers {
    every call in paddler.waiting() { has_heard(@timeline, index, call) }
  }
  // **Own delay.** They act only on a call that they heard, and only once their delay has passed.
  claim every index, paddler in @paddlers {
    if paddler.doing() is some(call) {
      has_heard(@timeline, index, call) and @now_ms >= call.at_ms + paddler.person.delay_ms
    }
  }
  // The timeline never shows a response that was any sooner, or that wasn't heard.
  claim every event in @timeline { is_earned(event, @timeline, @paddlers) }
  // **One seat each.**
  claim every i, a in @paddlers {
    every j, b in @paddlers { i == j or a.person.seat != b.person.seat }
  }
  // Nobody joins, leaves or changes seats, and a swimmer's count of strokes stands still.
  claim every method {
    @paddlers.size == old @paddlers.size and every index, before in old @paddlers {
      identical(@paddlers[index].person, before.person)
        and (before.state is :seated(_) or @paddlers[index].strokes == before.strokes)
    }
  }
  claim every method except [set_clock] { @now_ms == old @now_ms }
  // **No way back but a rescue.**
  claim every method except [rescue] { @keeps_swimmers_of(old self) }
  // With everyone in the water, there's nobody to pull them in.
  claim every method {
    if (old self).is_all_swimming() { @is_all_swimming() }
  }

pub spec fn has_heard(timeline: [Event], paddler: Int, call: Call) -> Bool {
  any event in timeline {
    event.what is :heard(answer) and answer.paddler == paddler and answer.call == call
  }
}

spec fn is_earned(event: Event, timeline: [Event], paddlers: [Paddler]) -> Bool {
  if event.what is :responded(answer) {
    answer.paddler < paddlers.size
      and has_heard(timeline, answer.paddler, answer.call)
      and event.at_ms >= answer.call.at_ms + paddlers[answer.paddler].person.delay_ms
  } else {
    true
  }
}

// They're acting on "forward" or "get down", which they heard, and their own delay has passed.
spec fn has_braced(paddler: Paddler, index: Int, timeline: [Event], now_ms: Int) -> Bool {
  paddler.doing() is some(call)
    and call.command is :forward | :get_down
    and has_heard(timeline, index, call)
    and now_ms >= call.at_ms + paddler.person.delay_ms
}

spec fn is_thrown(paddler: Paddler, hull: Hull, balance: Balance, brace: Brace) -> Bool {
  var rider = paddler
  rider.ride(hull, balance, brace)
}

pub spec fn Crew.is_all_swimming(self) -> Bool {
  every paddler in @paddlers { paddler.state is :swimming(_) }
}

// Whoever was in the water then is still in it.
pub spec fn Crew.keeps_swimmers_of(self, earlier: Crew) -> Bool {
  @paddlers.size == earlier.paddlers.size and every index, before in earlier.paddlers {
    if before.state is :swimming(_) { @paddlers[index].state is :swimming(_) }
  }
}

pub fn Crew.new(people: [Person], boat: Boat, seed: u64) -> Crew fails SeatingError {
  claim succeeds == every i, person in people {
    0 <= person.seat.row < boat.rows and every j in 0..i { people[j].seat != person.seat }
  }

  claim if succeeds {
    result.paddlers.size == people.size and every index, paddler in result.paddlers {
      identical(paddler.person, people[index]) and paddler.state is :seated(_)
    }
  }

  for index, person in people {
    if not boat.has_seat(person.seat) { fail :no_such_seat(index) }
    if people[..index].any(other => other.seat == person.seat) { fail :seat_taken(index) }
  }

  Crew { paddlers: people.map(person => Paddler.new(person)), luck: random.new(seed) }
}

pub fn Crew.set_clock(edit self, now_ms: Size) {
  require now_ms >= @now_ms

  @now_ms = now_ms
}

pub fn Crew.note(edit self, incident: Incident) {
  @timeline.push(Event { at_ms: @now_ms, what: :raft(incident) })
}

// Shouts a command over the river's `noise`, and settles who heard it.
pub fn Crew.call(edit self, command: Command, noise: F64) -> Call {
  claim result.command == command and result.at_ms == @now_ms
  claim result.number == old @call_count and @call_count == result.number + 1

  // The timeline says truly who heard it, and no swimmer does.
  spec first_answer = old @timeline.size + 1
  claim @timeline.size == first_answer + @paddlers.size
  claim every index, before in old @paddlers {
    match @timeline[first_answer + index].what {
      :heard(answer) => answer.paddler == index
        and answer.call == result
        and before.state is :seated(_)
        and @paddlers[index].waiting() == before.waiting() + [result]
        and identical(@paddlers[index].unaware(), before.unaware())
      :missed(answer) =>
        answer.paddler == index and answer.call == result and identical(@paddlers[index], before)
      else => false
    }
  }

  call = Call { number: @call_count, command, at_ms: @now_ms }
  @call_count += 1
  @timeline.push(Event { at_ms: @now_ms, what: :called(call) })

  for index, edit paddler in @paddlers {
    // Swimmers draw too, so that one person's fall doesn't change what the others hear.
    roll = @luck.float()
    answer = Answer { paddler: index, call }
    if roll < paddler.person.chance_to_hear(noise) and paddler.hear(call) {
      @timeline.push(Event { at_ms: @now_ms, what: :heard(answer) })
    } else {
      @timeline.push(Event { at_ms: @now_ms, what: :missed(answer) })
    }
  }

  call
}

// Has each paddler take up the calls for which their delay has passed.
pub fn Crew.respond(edit self) {
  // It leaves alone anyone who has no call that's due.
  claim every index, before in old @paddlers {
    identical(@paddlers[index], before)
      or (before.waiting().first() is some(call) and @now_ms >= call.at_ms + before.person.delay_ms)
  }

  // Nobody dawdles past their delay.
  claim every paddler in @paddlers {
    if paddler.waiting().first() is some(call) { @now_ms < call.at_ms + paddler.person.delay_ms }
  }

  for index, edit paddler in @paddlers {
    while paddler.respond(@now_ms) is some(call) {
      @timeline.push(Event { at_ms: @now_ms, what: :responded(Answer { paddler: index, call }) })
    }
  }
}

// Moves each paddler on by one tick, in their seat or in the water.
pub fn Crew.move(edit self, river: River, hull: Hull) {
  claim every index, before in old @paddlers {
    identical(@paddlers[index], before.moved(river, hull, (old self).helpers(hull)))
      and @paddlers[index].doing() == before.doing()
      and (@paddlers[index].state is :seated(_)) == (before.state is :seated(_))
  }

  claim @is_everyone_aboard_bracing() == (old self).is_everyone_aboard_bracing()

  helpers = @helpers(hull)
  for edit paddler in @paddlers { paddler.move(river, hull, helpers) }
}

// Throws out those who can't hold on through the tick that the hull has just had.
pub fn Crew.ride(edit self, hull: Hull, balance: Balance, brace: Brace) {
  claim every index, before in old @paddlers {
    identical(@paddlers[index], before.ridden(hull, balance, brace))
  }

  claim if balance.is_flipped { @is_all_swimming() }

  // **A brace is earned.** It saves nobody who isn't acting on a call that braces them.
  claim every index, before in old @paddlers {
    if is_thrown(before, hull, balance, 0.0) and @paddlers[index].state is :seated(_) {
      has_braced(before, index, @timeline, @now_ms)
    }
  }

  for index, edit paddler in @paddlers {
    invariant @paddlers.size == old @paddlers.size and every done in 0..index {
      if @paddlers[done].state is :seated(_) and not old @paddlers[done].is_bracing() {
        not is_thrown(old @paddlers[done], hull, balance, 0.0)
      }
    }

    if paddler.ride(hull, balance, brace) {
      @timeline.push(Event { at_ms: @now_ms, what: :overboard(index) })
    }
  }
}

// Sends the person at this position in the crew over their side.
pub fn Crew.drill(edit self, index: Int, hull: Hull) fails DrillError {
  claim if not 0 <= index < old @paddlers.size {
    fails :no_such_person
  } else if old @paddlers[index].state is :swimming(_) {
    fails :already_in_water
  } else {
    succeeds
  }

  claim if fails { identical(self, old self) }

  // **Just the one who's named.** No time in a helper's reach is theirs yet.
  claim if succeeds {
    @paddlers[index].state is :swimming(swimmer) and swimmer.hauled_ms == 0
  }

  claim every other, before in old @paddlers {
    other == index or identical(@paddlers[other], before)
  }

  // It's no call, so it takes no call's number and none of anyone's luck.
  claim if succeeds {
    @timeline == old @timeline + [Event { at_ms: @now_ms, what: :drill(index) }]
  }

  claim @call_count == old @call_count and identical(@luck, old @luck)

  if not 0 <= index < @paddlers.size { fail :no_such_person }
  if @paddlers[index].state is :swimming(_) { fail :already_in_water }

  @paddlers[index].go_over_side(hull)
  @timeline.push(Event { at_ms: @now_ms, what: :drill(index) })
}

// Whether someone is aboard, and all who are aboard are acting on a call that braces them. That
// says nothing of the wave, which also has to have been met square.
pub fn Crew.is_everyone_aboard_bracing(self) -> Bool {
  claim result
    == ((any paddler in @paddlers { paddler.state is :seated(_) })
      and every index, paddler in @paddlers {
        if paddler.state is :seated(_) { has_braced(paddler, index, @timeline, @now_ms) }
      })

  @paddlers.any(paddler => paddler.is_bracing())
    and @paddlers.all(paddler => paddler.is_bracing() or paddler.state is :swimming(_))
}

// Has those who are acting on `pull_in` haul on the swimmers in their reach, for one tick.
pub fn Crew.rescue(edit self, hull: Hull) {
  // A swimmer gets back in just when the helpers have had them in reach for long enough.
  claim every index, before in old @paddlers {
    held_ms = before.held_ms_after((old self).helpers(hull))
    match @paddlers[index].state {
      :seated(_) =>
        (before.state is :seated(_) and identical(@paddlers[index], before)) or held_ms >= 3000
      :swimming(swimmer) =>
        before.state is :swimming(_) and swimmer.hauled_ms == held_ms and held_ms < 3000
    }
  }

  helpers = @helpers(hull)
  for index, edit paddler in @paddlers {
    if paddler.haul(helpers) {
      @timeline.push(Event { at_ms: @now_ms, what: :pulled_in(index) })
    }
  }
}

// Where the people who are reaching for swimmers are.
fn Crew.helpers(self, hull: Hull) -> List<Vec> {
  claim result.size == @paddlers.count(paddler => paddler.is_helping())
  claim every helper in result {
    any paddler in @paddlers {
      paddler.is_helping() and identical(helper, paddler.position(hull))
    }
  }

  // No helper is left out.
  claim every paddler in @paddlers {
    if paddler.is_helping() {
      any helper in result { identical(helper, paddler.position(hull)) }
    }
  }

  @paddlers.filter_map(paddler => if paddler.is_helping() { paddler.position(hull) } else { none })
}

// The weight and the strokes that the crew puts on the raft.
pub fn Crew.loads(self) -> List<Load> {
  // **No strokes from swimmers.** Nor are there any from someone who isn't acting on a call.
  claim every load in result {
    any paddler in @paddlers {
      paddler.person.seat == load.seat
        and paddler.state is :seated(_)
        and (paddler.doing() is not none or load.thrust == 0.0)
    }
  }

  claim result.size == @paddlers.count(paddler => paddler.state is :seated(_))
  claim identical(result, @paddlers.filter_map(paddler => paddler.load()))

  @paddlers.filter_map(paddler => paddler.load())
}
