# Notes

## Rules that must always hold
1. A paddler acts on a command, or is helped by it, only if they heard it, and only after their own delay.
2. Each person is either in one seat or in the water, and no two people share a seat.
3. A swimmer adds no strokes, and never gets back aboard without being pulled in.
4. The raft counts as pinned only while current holds it against a rock.
5. The raft never goes through a rock, and never comes apart.
6. The same river, crew, seed, calls and drills give the same run and the same debrief, whatever the trainer's frame rate.
7. In a steady current, and within the limits in README.md, paddling square into a wave keeps everyone aboard.
8. Getting down gives the best grip. That doesn't promise the best outcome, and leaning toward a rock beats it against a flip.
9. Within the limits in README.md, a swell never swamps the raft, and a small wave never throws anyone.
10. Within the limit in README.md, a self-bailing raft that's drifting upright on flat water always drains.
11. A graze never costs a crew their brace, and a brace never saves anyone from a hard strike on a rock.
12. A drill puts just the person who's named in the water.
13. A debrief tells the truth. A new run, with the same drills and with the calls moved as it says, has exactly the trouble that it gives.
14. A guide who follows a lesson is better off at the clock, and no worse off 30 s later.
15. Asking for a debrief changes nothing in the run, then or later.

## Other rules
These are the rules that neither SPEC.md nor README.md gives.

### The river
- The river has no banks unless the trainer builds them of rocks. Beyond the map, the current is that of its nearest edge.
- Where waves overlap, the highest counts.
- A wave whose reach is under 0.66 m pushes the raft less than its slope would, in proportion to its reach, since a tube bridges it. It lifts and splashes in full.
- The trainer decides where a run ends, and any score.

### Calls and strokes
- The guide is only a voice, with no weight or paddle, and can still call after a flip. To give them a body, add them to the crew.
- Each paddler hears a call or misses it at the moment it's made. Their chance is their attention, which fast water and waves lower unless it's 1. The seed and the call's number fix their luck.
- A paddler responds on the first tick after the call at which their delay has passed.
- A paddler keeps to a command until they respond to another, so one who misses "stop" paddles on.
- A stroke takes 1.1 s, and repeating a call doesn't hurry it.
- Leaning moves a person's weight, even past the center line, but they keep their seat.

### Bracing
- A wave is met square if the raft comes onto it within 30 degrees of bow first, measured against its crest. It stays square, even if it swings the raft around or washes it back, until the raft's middle is a raft's length beyond its reach, or another wave lifts the raft more.
- The higher the wave, up to 1 m, the more grip a brace adds.
- A raft with no brace, as after a rock, meets a wave anew if it comes right off it and back onto it.
- A strike is measured before the rock slows the tube, and counts even if the raft was already touching that rock. A gentler touch doesn't stop a brace from beginning.
- A raft that comes square onto a wave within 1 s of a strike still earns its brace, which counts once that second is up.

### Rocks, swamping and flips
- A rock is hit again only after the raft has been 0.3 m clear of it.
- An empty or flipped raft can be pinned.
- The raft is swamped from when it's half full until it has drained to a quarter.
- The water aboard can't sink a tube by itself. It only lets more in where a wave or the current stands against the tube.
- Past 60 degrees of tilt the raft flips for good, and everyone goes in. If everyone aboard is braced, they hold it at 60 degrees, unless it would go over even without the wave's slope. A flipped raft holds no water.

### Falls and swimmers
- A lurch or a tilt throws out whoever can't hold on. Strength helps, leaning helps more, and getting down helps most. There's no luck in it.
- Someone who goes into the water forgets every call. A swimmer drifts, slides around rocks, and swims at 0.5 m/s for the nearest helper, or else for the raft. They don't collide with it.
- Someone who's pulled in sits still until they respond to a new call.
- If a drill comes partway through a tick, that person is a swimmer for all of the tick.

### The debrief
- A rescue, coming free or draining undoes none of a run's trouble. A real fall after a drill counts as usual.
- A moved call may land on the same millisecond as another, and may pass a drill. One that's moved past the clock is never made.
- If a try already has a drill's person in the water, the drill is refused, as it would be in a new run, and the try goes on. A drill that the real run refused is in no try.
- A call is late by the smallest of the earlier moves that hold up and give the best trouble at the clock, if that's better than the real run's.
- A tie for the lesson goes to the smaller move, then the one that shifts the fewest calls, then the lower call number, then alone.
- A call in the very millisecond of a fall comes after it, so the fall isn't put down to that call. Someone who forgot the last call in an earlier fall or a drill has missed it. Someone whose delay ran out during the tick of their fall was waiting, with 0 ms left.
