# Notes

## Open questions
None.

## Rules that must always hold
1. A paddler acts only on a command that they heard, and only after their own delay.
2. Each person is either in one seat or in the water, and no two people share a seat.
3. A swimmer adds no strokes.
4. The raft counts as pinned only while current holds it against a rock.
5. The raft never goes through a rock, and never comes apart.
6. The same river, crew, seed, calls and drills give the same run, whatever the trainer's frame rate.
7. In a steady current, and within the limits in README.md, paddling square into a wave keeps everyone aboard.
8. Paddling helps only someone who heard the call, and whose own delay has passed.
9. Getting down gives the best grip. That doesn't promise the best outcome, and leaning toward a rock beats it against a flip.
10. Within the limits in README.md, a swell never swamps the raft, and a small wave never throws anyone.
11. A graze never costs a crew their brace, and a brace never saves anyone from a hard strike on a rock.
12. A debrief tells the truth. A new run, with the same drills and with the calls moved as it says, has exactly the trouble that it gives.
13. Asking for a debrief changes nothing in the run, then or later.
14. The debrief is the same at any frame rate.
15. A drill puts just the person who's named in the water, and nobody gets back aboard without being pulled in.
16. A run with no drill plays as it would if there were no such thing, and no slower.
17. A guide who follows a lesson is better off at the clock, and no worse off 30 s later.
18. Within the limit in README.md, a self-bailing raft that's drifting upright on flat water always drains.

## Other rules
- The model moves in ticks of 10 ms. A paddler responds on the first tick after the call at which their delay has passed. A run may last 24 hours.
- Each paddler hears a call or misses it at the moment it's made. Their chance is their attention, which fast water and waves lower unless it's 1. The seed and the call's number fix their luck.
- A paddler keeps to a command until they respond to another, so one who misses "stop" paddles on.
- A stroke takes 1.1 s, and repeating a call doesn't hurry it.
- Leaning moves a person's weight, even past the center line, but they keep their seat.
- A lurch or a tilt throws out whoever can't hold on. Strength helps, leaning helps more, and getting down helps most. There's no luck in it.
- A wave is met square if the raft comes onto it within 30 degrees of bow first, measured against its crest. It stays square, even if it swings the raft around or washes it back, until the raft's middle is a raft's length beyond its reach, or another wave lifts the raft more.
- In a wave that was met square, anyone who's acting on `forward` or `get_down` is braced. The higher the wave, up to 1 m, the more that adds to their grip.
- Getting clear of a wave and circling back into it is a new meeting. So is coming right off a wave with no brace, as after a rock, and back onto it.
- A hard strike or a pin ends the brace for that wave. A strike is measured before the rock slows the tube, and counts even if the raft was already touching that rock. A gentler touch doesn't stop a brace from beginning.
- A strike's lurch lasts 1 s. A raft that comes square onto a wave in that time earns its brace, but it only counts once the second is up.
- A person goes overboard on their own side, and forgets every call. A swimmer drifts, slides around rocks and along banks, and swims at 0.5 m/s for the nearest helper, or else for the raft. They don't collide with it.
- A swimmer who stays within 1.5 m of someone acting on `pull_in` for 3 s is back in their own seat, and sits there until they respond to a new call.
- A drill puts one person in the water at once, as a fall would, and they're then a swimmer like any other. If it comes partway through a tick, they're a swimmer for all of that tick.
- A drill is refused only if no person has that position, or they're already in the water. So someone can be sent in a wave, though rules 7 and 10 say that the wave wouldn't have thrown them.
- A drill isn't a call, trouble or a fall. A real fall after it counts as usual.
- The guide is only a voice, with no weight or paddle, and can still call after a flip. To give them a body, add them to the crew.
- The raft is pinned once it has been held for 1 s, on one rock or another, and freed the moment it isn't held. An empty or flipped raft can be pinned.
- A raft that the current wedges in a narrowing gap is held too. One that sticks just past the narrowest point isn't, since it's the squeeze that keeps it there.
- A rock is hit again only after the raft has been 0.3 m clear of it.
- The raft is swamped from when it's half full until it has drained to a quarter.
- The water aboard can't sink a tube by itself. It only lets more in where a wave or the current stands against the tube.
- Past 60 degrees of tilt the raft flips for good, and everyone goes in. If everyone aboard is braced, they hold it at 60 degrees, unless it would go over even without the wave's slope. A flipped raft holds no water.
- The trainer decides where a run ends, and any score.
- The river has no banks unless the trainer builds them of rocks. Beyond the map, the current is that of its nearest edge.
- A wave whose reach is under 0.66 m pushes the raft less than its slope would, in proportion to its reach, since a tube bridges it. It lifts and splashes in full.
- Where waves overlap, the highest counts.
- A debrief covers the launch up to the run's clock. A rescue, coming free or draining undoes none of its trouble.
- A try is the same run again from its launch, up to the same clock, with a call moved earlier or later by 100, 200 and so on up to 3,000 ms. The call moves alone, or onward, which moves all later calls equally.
- Calls keep their order. A move that would put a call before the launch, or past a call that isn't moved, isn't tried, though landing on the same millisecond is. A call that's moved past the clock is never made.
- A try has the real run's drills, at their own times. A drill never moves, even with calls that move onward, and a call may be moved past one. If a try already has that person in the water, the drill is refused, as it would be in a new run, and the try goes on. A drill that the real run refused is in no try.
- An earlier move counts only if it holds up: with its try and the real run each played on for 30 s past the clock, or to the 24-hour limit, with no further calls or drills, the try is no worse. Moves that count are ranked by their trouble at the clock, and that's the trouble given. A later move is judged only at the clock.
- A call is late by the smallest of the earlier moves that count and give the best trouble, if that's better than the real run's. Its time to spare is the last of the later moves before one that's worse or isn't tried, or else 3,000 ms.
- The lesson is the late call, moved either way, that gives the best trouble. Ties go to the smaller move, then the one that shifts the fewest calls, then the lower call number, then alone.
- A fall is put down to the last call before it in the timeline, so a call in the very millisecond of a fall comes too late to count. Someone who forgot that call in an earlier fall or a drill has missed it. Someone whose delay ran out during the tick of their fall was waiting, with 0 ms left.
