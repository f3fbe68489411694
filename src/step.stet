// One tick of a run, and the rules on how its parts fit together.
part of rapid

// Works out the tick that ends at `end_ms`. The crew responds last, so that no part of the tick is
// moved by a call whose delay only ran out at its end.
fn Run.step(edit self, end_ms: Size) {
  claim @now_ms() == end_ms and @is_empty_if_flipped()
  claim does_each_part_once()

  // The raft feels just the weights and strokes of the crew as it was when the tick began.
  claim before Crew.move(crew, _, _) { identical(crew, old @crew) }
  claim before Crew.loads(crew) { is_moved_crew(crew) }
  claim before Hull.step(_, _, loads, _) { is_crews_load(loads) }
  claim before Balance.update(_, _, _, loads, _) { is_crews_load(loads) }

  // A response comes too late to keep anyone aboard, or to help a swimmer, in its own tick.
  claim before Crew.ride(_, _, _, _) { not Crew.respond called }
  claim before Crew.rescue(_, _) { not Crew.respond called }
  claim has_nobody_overdue(@crew, end_ms)

  // **No way back but a rescue.** No other part of the tick puts a swimmer in their seat.
  claim before Crew.rescue(crew, _) { crew.keeps_swimmers_of(old @crew) }
  claim any Crew.rescue(rescued, _) returned _ { @crew.keeps_swimmers_of(rescued) }

  // A pin and a meeting with a wave each carry on from the last tick.
  claim before Pin.update(pin, _, _) { identical(pin, old @pin) }
  claim before Meeting.update(meeting, _, _, _) { identical(meeting, old @meeting) }
  claim before Meeting.update(_, _, _, is_pinned) { agrees_with_pin(is_pinned) }
  claim are_judged_by(@pin, @meeting, @hull)

  // **A brace is earned,** by this tick's meeting. Resisting a flip takes everyone aboard too.
  claim before Crew.ride(_, _, _, brace) { is_meetings_brace(brace) }
  claim before Balance.update(_, _, _, _, can_resist) { agrees_with_brace(can_resist, old @crew) }

  // **No brace against a rock.** It's gone in the very tick of a strike or a pin.
  claim before Crew.ride(_, hull, _, brace) { brace == 0.0 or not hull.has_struck }
  claim before Balance.update(_, hull, _, _, can_resist) { not (can_resist and hull.has_struck) }
  claim if @pin.rock is not none { @meeting.brace() == 0.0 }

  before = @condition()
  rocks_touched = @hull.rocks_touched
  @crew.move(@river, @hull)
  loads = @crew.loads()
  @hull.step(@river, loads, @balance.bilge())
  @pin.update(@hull, @river)
  @meeting.update(@hull, @river, @pin.rock is not none)

  // It takes everyone aboard, so that nobody is saved by a call that only the others are acting on.
  can_resist_flip = @meeting.brace() > 0.0 and @crew.is_everyone_aboard_bracing()
  @balance.update(@hull, @river, loads, can_resist_flip)

  @crew.set_clock(end_ms)
  for rock in @hull.rocks_touched {
    if not rocks_touched.has(rock) { @crew.note(:hit_rock(rock)) }
  }

  for incident in incidents_between(before, @condition()) { @crew.note(incident) }
  @crew.ride(@hull, @balance, @meeting.brace())
  @crew.rescue(@hull)
  @crew.respond()
}

fn incidents_between(before: Condition, after: Condition) -> List<Incident> {
  claim every incident in result {
    if incident is :pinned(rock) { after.pinned_on == rock }
  }

  var incidents = List<Incident>()
  if after.pinned_on != before.pinned_on {
    incidents.push(if after.pinned_on is some(rock) { :pinned(rock) } else { :freed })
  }

  if after.is_flipped != before.is_flipped {
    incidents.push(:flipped)
  } else if after.is_swamped != before.is_swamped {
    incidents.push(if after.is_swamped { :swamped } else { :drained })
  }

  incidents
}

spec fn does_each_part_once() -> Bool {
  Crew.move.calls.size == 1
    and Hull.step.calls.size == 1
    and Pin.update.calls.size == 1
    and Meeting.update.calls.size == 1
    and Balance.update.calls.size == 1
    and Crew.ride.calls.size == 1
    and Crew.rescue.calls.size == 1
}

spec fn is_moved_crew(crew: Crew) -> Bool {
  any Crew.move(moved, _, _) returned _ { identical(crew, moved) }
}

spec fn is_crews_load(given: [Load]) -> Bool {
  last Crew.loads returned loads and identical(given, loads)
}

// Nobody dawdles past the first tick by which their delay has passed.
spec fn has_nobody_overdue(crew: Crew, end_ms: Int) -> Bool {
  every paddler in crew.paddlers {
    if paddler.waiting().first() is some(call) { end_ms < call.at_ms + paddler.person.delay_ms }
  }
}

// The meeting is told of a pin just when the raft is pinned.
spec fn agrees_with_pin(is_pinned: Bool) -> Bool {
  any Pin.update(pin, _, _) returned _ { is_pinned == (pin.rock is not none) }
}

// Each is just as its update left it, and that update was shown this hull.
spec fn are_judged_by(pin: Pin, meeting: Meeting, hull: Hull) -> Bool {
  (any Pin.update(judged, seen, _) returned _ { identical(judged, pin) and identical(seen, hull) })
    and any Meeting.update(judged, seen, _, _) returned _ {
      identical(judged, meeting) and identical(seen, hull)
    }
}

// Nobody is given more of a brace than the meeting allows, or less.
spec fn is_meetings_brace(brace: F64) -> Bool {
  any Meeting.update(meeting, _, _, _) returned _ { brace == meeting.brace() }
}

// Resisting a flip takes a wave that was met square, and everyone aboard.
spec fn agrees_with_brace(can_resist_flip: Bool, crew: Crew) -> Bool {
  any Meeting.update(meeting, _, _, _) returned _ {
    can_resist_flip == (meeting.brace() > 0.0 and crew.is_everyone_aboard_bracing())
  }
}
