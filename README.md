# Calling Strokes Through the Rapid
This library helps a C++ trainer teach raft guides to call early enough. The trainer supplies a river, a raft and a crew, and passes on the guide's calls. The library carries the raft down the river while each paddler answers late, or misses the call. Afterward, its debrief says who fell out, which call was late, and by how much.

## Build it
    stet build --lib c rapid.stet -o dist/c
    (cd dist/c && cc -O2 -c rapid_rt.c rapid_try.c && ar rs librapid.a rapid_rt.o rapid_try.o)
    c++ -std=c++17 -O2 -Idist/c -Ihosts/cpp hosts/cpp/trainer.cpp dist/c/librapid.a -pthread -o dist/trainer

That also builds a small trainer, which runs one rapid and prints its timeline, a map and a debrief. `dist/trainer` makes its calls on time, and clears a boulder. `dist/trainer 2000` makes them 2,000 ms late, and hits it. To ship the library, write `release` in place of `build`.

## Run a rapid, and get its debrief
In this program, a guide calls "get down" just before a wave. That's in time for a quick paddler, but not for a slow one. Compile it as above, in place of trainer.cpp.

```cpp
#include <cstdio>

#include "rapid.hpp"

int main() {
  rapid::River river;
  river.currents = {{0, 0}, 1.0, 1, {{5.0, 0}}};    // origin, spacing, columns, velocities
  river.rocks = {{{60, 8}, 1.0}};                   // center, radius
  river.waves = {{{40, -60}, {40, 60}, 0.8, 2.0}};  // the crest's two ends, height, reach

  // length, width, rows, mass, firmness, drain
  rapid::Boat boat = {4.3, 2.0, 4, 70, 0.7, 30};

  // seat, mass, strength, attention, delay_ms
  std::vector<rapid::Person> crew = {
      {{1, rapid_Side_left}, 75, 100, 1.0, 400},
      {{1, rapid_Side_right}, 75, 100, 1.0, 1100},
  };

  rapid::Run run(river, boat, crew, {{0, 0}, 0}, 1);  // the launch's position and heading, a seed
  run.advance_to(7400);  // A trainer does this once a frame, with its own clock.
  run.call(rapid_Command_get_down);
  run.advance_to(20000);  // The raft is through the rapid.

  for (const rapid::Event &event : run.timeline()) {
    if (event.what.kind != rapid_Happening_responded) continue;
    std::printf("Paddler %d responded at %d ms.\n", int(event.what.responded.paddler), int(event.at_ms));
  }

  for (const rapid::Fall &fall : run.falls()) {
    std::printf("Paddler %d fell at %d ms.\n", int(fall.paddler), int(fall.at_ms));
  }

  if (std::optional<rapid::Lesson> lesson = run.lesson()) {
    std::printf("Call %d was %d ms late.\n", int(lesson->call.number), int(lesson->late_ms));
    std::printf("With the call at %d ms, %d people fall.\n", int(lesson->calls[0].at_ms),
                int(lesson->trouble.people_overboard));
  }
}
```

It prints this:

```text
Paddler 0 responded at 7800 ms.
Paddler 1 fell at 8030 ms.
Call 0 was 500 ms late.
With the call at 6900 ms, 0 people fall.
```

The slow paddler fell before their delay had passed. The same call, half a second sooner, keeps both aboard.

The commands are `forward`, `back`, `turn_left`, `turn_right`, `stop`, `lean_left`, `lean_right`, `get_down` and `pull_in`. Units are meters, kilograms, newtons, radians and milliseconds, and a run may last 24 hours. The generated dist/c/rapid.h gives each field's meaning and range, and NOTES.md has the finer rules of the model.

| To get | Call |
|-|-|
| The raft's position, velocity, heading, spin, tilt and bend | `motion()` |
| Each section of tube, to draw the hull | `sections()` |
| Whether the raft is pinned, swamped or flipped | `condition()` |
| Each person's seat (none if they're overboard), position and task | `members()` |
| Calls, who heard or missed them, responses, falls, drills and hits | `timeline(skip)` |

A number that's out of range, a bad seat, a launch on a rock, a clock that goes backward, a number that no call has or a refused drill throws `std::invalid_argument`, and changes nothing. Indexes and integer arithmetic inside the library are checked as it runs, so a bug there would abort the process.

A minute at 60 frames a second, on a river with 10,000 rocks and 500 waves, takes about half a second to work out.

## What a debrief says
A debrief covers the launch up to the run's clock, and asking for one changes nothing in the run. It has four parts.

- `trouble()` gives five figures, worst first: a flip, how many different people went overboard, a pin, a swamping, and how many different rocks were hit. Of two runs, the better has less at the first figure that differs.
- `falls()` gives each fall, and whether that person was acting on the last call, waiting on it or had missed it.
- `timing(number, way)` gives how late one call was, and how much time it had to spare. The call is moved `alone`, or `onward` with all later calls.
- `lesson()` gives the late call, moved either way, that would have helped most, with the calls and the trouble of that better run. There's none if no call was late.

The last two come from tries. A try is the same run again, up to the same clock, with a call moved earlier or later by 100, 200 and so on up to 3,000 ms. Any drills keep their own times.

An earlier move counts only if it holds up. Its try and the real run are each played on for 30 s, or to the 24-hour limit, with no further calls or drills, and the try must then be no worse. The trouble that's given, and the time to spare, are still judged at the clock.

**Ask once the raft is through the rapid, since trouble that's put off for longer than 30 s isn't seen.** Before then, a move that only puts off the real run's own trouble can also look as if it avoids it.

**Don't ask for a timing or the lesson in the middle of a frame.** Each try takes as long to work out as the whole run did, and one that would be the best so far is run again and played on. A timing takes up to 60 tries. The lesson takes up to 60 for each call, but stops at a try with no trouble. It takes none if the run had no trouble, and none for a call that came 3 s or more after the last new trouble. `trouble()` and `falls()` typically take under a millisecond.

| Run | One timing | The lesson |
|-|-|-|
| The small trainer's, with 5 calls | about 0.2 s | up to 2 s |
| A minute in the largest raft, with 10 calls, on an open river | about 1.5 s | about 15 s |
| Five minutes with 71 calls, whose only trouble came before them | about 3 s | under a millisecond |
| Five minutes with 71 calls, whose trouble comes at its end | about 3 s | 3 to 5 minutes |
| A minute on the river with 10,000 rocks | up to about a minute | up to about a minute for each call |

## Run a swim drill
`drill(paddler)` puts the person at that position in the crew in the water at once. They're then a swimmer like any other, so the guide has to get them back with `pull_in`. The timeline shows a `drill` in place of `overboard`, and a drill isn't a call, trouble or a fall. A run may have any number, even in a wave, and someone can be sent again once they're back aboard.

## What a crew can expect
"The usual raft" is the one in the example.

### Paddling through a wave
When the usual raft meets a single wave within 15 degrees of bow first, with its crew paddling forward, nobody goes overboard, so long as:

- the current is steady, and at most 3.5 m/s;
- the wave is at most 1 m high, and its reach is at least 2 m;
- there are at most six paddlers, each with a strength from 70 to 150 N.

These limits are inclusive. A current that changes sharply at the wave can still throw people, and circling back into a wave is a new meeting with it. Beyond the limits a wave may throw people, and a big, fast one does, such as a wave of 2 m in a current of 5 m/s. Paddling is no protection in a wave that's met sideways, or from a drill. Getting down still gives the best grip, though it won't stop a flip against a rock as leaning toward the rock can.

What keeps a crew aboard is their brace, which is extra grip in a wave that was met square. A rock ends it in only two ways: a tube strikes the rock hard, at 2 m/s or more, measured straight toward it, or the raft is pinned. A gentler touch is a graze, which shows in the timeline as a hit and costs no brace.

### Easy water
These hold for the usual raft with up to six paddlers, each of 40 to 130 kg and 70 to 150 N, in any seats. It may be at any heading, drifting or paddling forward, in a steady current of up to 3.5 m/s. The limits are inclusive. Other crews are accepted, but have neither promise.

- A single wave up to 2 m high, whose reach is at least ten times its height, never swamps the raft. A steeper one breaks gradually more, and breaks fully once its reach is down to three times its height.
- A single wave up to 0.3 m high throws nobody, whatever its reach, though it still lifts the raft. A higher one jolts the crew gradually more, and fully from 0.66 m.

### Draining
A self-bailing raft of any size that's drifting upright on flat water, in a steady current, empties as fast as its floor lets it, and comes back to the tilt that it has when it's dry. The limit is that it mustn't be overloaded, or heeled by its crew, so far that a tube would be under even with no water aboard. So this has to be less than 0.5:

    load / 750 + (width / 2 - 0.25) * sin(tilt)

Here `load` is the mass of the raft and the people in it, in kg for each square meter of its length times its width. `tilt` is how far they tip it, either way, when it's dry and on still water. These are all inside the limit:

- any raft that its crew keeps level, with a load of less than 375;
- any raft with a load of up to 80, wherever its crew sits, so long as they aren't leaning or reaching out;
- the usual raft with up to 1,000 kg of people, wherever they sit and however they lean.

## Answers that may surprise you
- **A lesson may cut a drill's rescue short,** since that's sometimes what saves the others. Someone whom a drill has left in the water can't fall, so it can also look better just for that.
- **Each piece of a crest is its own wave.** A raft that slides from one piece to the next meets it anew, and may lose its brace. So give a straight crest in one piece.
- **A raft that's stuck just past a gap's narrowest point isn't pinned,** since the squeeze holds it and not the current. One that slides around a rock slowly enough is pinned, even if it never stops, which is common in slow water.
- **A fall is put down to the last call, even if that repeats the one before.** So someone who was already down can be shown as waiting on a second `get_down`.

## What's proved
The proofs cover the library's decisions. They take its measurements as given, such as where the raft is or how hard it struck. The next section says what they leave out, under the same headings.

**Calls**
- A paddler acts only on a call that the timeline shows they heard, and never before their own delay has passed. Every response in the timeline keeps this rule too.
- A call that they missed, or are still waiting on, changes nothing about their weight, strokes, grip or help for a swimmer. Someone who's acting on no call adds no thrust.
- At any frame rate, each tick of 10 ms is worked out once, and in order.

**Seats and swimmers**
- Each person is either in their own seat or in the water, and `members()` says truly which. No two share a seat, and a flipped raft has nobody in it.
- A swimmer hears no call, acts on none, and is left out of the weights and strokes that move the raft.
- A swimmer is back aboard once they've been within 1.5 m of someone acting on `pull_in` for 3 s without a break. Nothing else brings them back.
- A drill puts the person who's named in the water, adds one `drill` to the timeline, and changes nothing else, not even who will hear later calls.
- A drill is refused just when there's no such person or they're already in the water. It then gives the right reason, and changes nothing.

**Bracing**
- A brace helps only someone who's acting on `forward` or `get_down`, and begins only as the raft comes onto a wave.
- It ends at a hard strike, at a pin, or once the raft is its own length beyond the wave's reach. Only another wave can otherwise take it away.
- No brace helps anyone at a hard strike, or for 1 s after it.
- A crew stops a flip only if everyone aboard is braced, and the raft would stay up without the wave's slope.
- At any one moment, no command gives a better grip than `get_down`.

**Rocks and pins**
- The raft is reported as pinned just when it has been held for the last 1 s without a break, on one rock or another. Held means all three of these:
  - It's moving at no more than 0.3 m/s, and turning at no more than 0.3 rad/s.
  - A tube is within 2 cm of the rock.
  - The current runs at 0.5 m/s or more toward the rock, or into a wedge where two tubes are within 1 mm of rock.

**The debrief**
- A run's trouble has a flip, a pin, a swamping, someone overboard or a rock hit just when its timeline shows one.
- A move changes only the times of the calls that it names. It's allowed just when it keeps the calls in order, and puts none before the launch.
- The search for a late call looks at its earlier moves that are allowed and hold up. If any beats the real run, it picks the best, with ties as NOTES.md says, and gives that try's trouble. Otherwise it picks none.
- The search for the lesson does the same, over the moves of all calls that put a call before the run's last new trouble.
- The search for time to spare ends at 3,000 ms, or just before the first later move that's worse than the real run or isn't allowed, and says which.
- A try ends at the run's own clock. A lesson's try is better than the real run there, and no worse once both are played on.

## What's only tested
Nothing in this section is proved. It's tested on fixed cases, on thousands of random runs, and against a slow model of the debrief. AGENTS.md says where to find the tests.

**The physics**
- Drift, spin, bending, strokes, waves, tipping, swamping, falls and swimming are only tested, and so is every measurement that the proofs rest on. The numbers are tuned to look right, and not measured.
- So are the promises under "What a crew can expect", and that those about waves hold for whoever a drill leaves aboard.

**Calls**
- Whether a paddler hears depends on their attention, the river's noise and the seed. One who heard responds within 10 ms of their delay, and their body does what the call says.
- A run comes out the same at any frame rate.

**Seats and swimmers**
- Someone who falls or is sent goes over their own side.
- A swimmer slides along a bank, and never gets through one.

**Bracing**
- The library judges rightly whether a wave was met square, how much grip its height earns, and whether a touch was a hard strike or a graze.
- A graze in an ordinary wave loses nobody from a crew that paddled square, and a wave with no height helps nobody.
- A braced crew does stop a flip if the raft would stay up without the wave's slope, and the library works out rightly whether it would.

**Rocks and pins**
- The raft never goes through a rock or comes apart, and a launch is refused just when it's on a rock.
- A raft that the current has stopped on rocks is reported as pinned, except just past a gap's narrowest point.

**The debrief**
- The timeline records each piece of trouble, and agrees with `members()` and `condition()`. People and rocks are counted rightly, and the figures rank in the order given.
- Each fall says truly what that person had made of the last call.
- A try, or a run that's played on, comes out as a new run with the same launch, calls and drills would. A guide who follows a lesson, or makes a late call on time, is no worse off 30 s later.
- `timing()` and `lesson()` give the searches the right run, call and time of trouble, and return what they find.
- The moves that a lesson skips couldn't have helped, and add next to no time.
- A debrief is the same at any frame rate, and the run goes on as if nobody had asked.

**The C++ side**
- test/hosts.sh tests the wrapper, the small trainer and the example above.
