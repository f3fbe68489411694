# Calling Strokes Through the Rapid
A library that lets a C++ trainer teach raft guides to call early enough. The trainer supplies a river's currents, rocks and waves, a raft and a crew, and passes on the guide's calls. The library carries the flexible raft down the river, and returns its motion, who is overboard, and a timeline of calls and responses. Its debrief says which call was late, and by how much.

## Build it, and try it
    stet build --lib c rapid.stet -o dist/c
    (cd dist/c && cc -O2 -c rapid_rt.c rapid_try.c && ar rs librapid.a rapid_rt.o rapid_try.o)
    c++ -std=c++17 -O2 -Idist/c hosts/cpp/trainer.cpp dist/c/librapid.a -pthread -o dist/trainer
    dist/trainer
    dist/trainer 2000

The small trainer runs one rapid, and prints its timeline, a map and a debrief. With its calls on time, the raft clears the boulder. With the same calls 2,000 ms late, it hits it and loses people, and the debrief says that "turn left" was 400 ms late. To ship the library, write `release` in place of `build`.

## Call it
Include hosts/cpp/rapid.hpp, and compile as above with `-Ihosts/cpp` added.

```cpp
#include <cstdio>

#include "rapid.hpp"

int main() {
  rapid::River river;
  river.currents = {{0, 0}, 1.0, 1, {{2.0, 0}}};  // origin, spacing, columns, velocities
  river.rocks = {{{30, 0}, 1.0}};                 // center, radius
  river.waves = {{{20, -5}, {20, 5}, 0.4, 2.0}};  // the crest's two ends, height, reach

  // length, width, rows, mass, firmness, drain
  rapid::Boat boat = {4.3, 2.0, 4, 70, 0.7, 30};

  // seat, mass, strength, attention, delay_ms
  std::vector<rapid::Person> crew = {
      {{1, rapid_Side_left}, 80, 130, 1.0, 400},
      {{1, rapid_Side_right}, 60, 90, 0.8, 1100},
  };

  rapid::Run run(river, boat, crew, {{0, 0}, 0}, 1);  // the launch's position and heading, a seed
  run.call(rapid_Command_forward);
  run.advance_to(3000);  // A trainer does this once a frame, with its own clock.

  std::printf("The raft is at x = %.1f m.\n", run.motion().position.x);
  for (const rapid::Event &event : run.timeline()) {
    if (event.what.kind != rapid_Happening_responded) continue;
    std::printf("Paddler %d responded at %d ms.\n", int(event.what.responded.paddler), int(event.at_ms));
  }
}
```

| To get | Call |
|-|-|
| Position, velocity, heading, spin, tilt and bend | `motion()` |
| Each section of tube, to draw the hull | `sections()` |
| Whether it's pinned, swamped or flipped | `condition()` |
| Each person's seat (none if they're overboard), position and task | `members()` |
| Calls, who heard or missed them, responses, falls, drills and hits | `timeline(skip)` |

The commands are `forward`, `back`, `turn_left`, `turn_right`, `stop`, `lean_left`, `lean_right`, `get_down` and `pull_in`. Units are meters, kilograms, newtons, radians and milliseconds. The generated dist/c/rapid.h gives each field's meaning and range, and NOTES.md has the rules of the model.

A minute at 60 frames a second, on a river with 10,000 rocks and 500 waves, takes about half a second to work out.

## Run a swim drill
`drill(paddler)` puts one person in the water at once, at the time that the run's clock shows. They're named by their position in the crew. They go over their own side, and are then a swimmer like any other, so the guide has to get them back with `pull_in`. Add this to the end of the example's `main`:

```cpp
  run.drill(1);  // Person 1 rolls out, at 3,000 ms.
  run.call(rapid_Command_pull_in);
  run.advance_to(15000);

  for (const rapid::Event &event : run.timeline()) {
    if (event.what.kind == rapid_Happening_drill) {
      std::printf("Paddler %d was sent at %d ms.\n", int(event.what.drill), int(event.at_ms));
    } else if (event.what.kind == rapid_Happening_pulled_in) {
      std::printf("Paddler %d was back at %d ms.\n", int(event.what.pulled_in), int(event.at_ms));
    }
  }
```

The timeline shows a `drill` in place of `overboard`. A drill isn't a call, doesn't count as trouble and isn't among the falls. A run may have any number, and someone can be sent again once they're back aboard. A drill is refused if there's no such person, or if they're already in the water.

## Ask for a debrief
A debrief covers the launch up to the run's clock, and asking for one changes nothing in the run. It has four parts.

| To get | Call |
|-|-|
| Five figures, worst first: a flip, how many different people went overboard, a pin, a swamping, and how many different rocks were hit. Of two runs, the better has less at the first that differs | `trouble()` |
| How late one call was, and how much time it had to spare, moved `alone` or `onward` with all later calls | `timing(number, way)` |
| The late call that would have helped most, and the calls of that better run, if any call was late | `lesson()` |
| Each fall, and whether that person was acting on the last call, waiting on it or had missed it | `falls()` |

Add this to the end of the example's `main`:

```cpp
  run.advance_to(30000);  // The raft is through the rapid.

  std::printf("%d people went overboard.\n", int(run.trouble().people_overboard));
  for (const rapid::Fall &fall : run.falls()) {
    if (!fall.last_call.is_some || fall.last_call.value.uptake.kind != rapid_Uptake_missed) continue;
    std::printf("Paddler %d missed the last call, and fell.\n", int(fall.paddler));
  }

  if (std::optional<rapid::Lesson> lesson = run.lesson()) {
    std::printf("Call %d was %d ms late.\n", int(lesson->call.number), int(lesson->late_ms));
  }
  std::printf("Call 0 had %d ms to spare.\n", int(run.timing(0, rapid_Way_alone).spare_ms));
```

A timing and the lesson come from tries. A try is the same run again, with a call moved by 100, 200 and so on up to 3,000 ms, and any drills at their own times. NOTES.md has the finer points, such as how a tie is settled.

An earlier move counts only if it holds up. Its try and the real run are each played on for 30 s past the clock, or to the 24-hour limit, with no further calls or drills, and the try must then be no worse. The trouble that's given is still the trouble at the clock, and time to spare is judged only up to the clock.

**Trouble that's put off for longer than 30 s isn't seen, so ask once the raft is through the rapid.** Before then, a move that only puts off the real run's own trouble can also look as if it avoids it.

`trouble()` and `falls()` only read the timeline, and typically take under a millisecond. Each try takes as long to work out as the whole run did, and one that would be the best so far is run again and played on. A timing takes up to 60 tries. The lesson takes up to 60 for each call, but stops at a try with no trouble. It takes none for a call that came 3 s or more after the run's last new trouble, and none at all if the run had no trouble. So don't ask for those two in the middle of a frame.

| Run | One timing | The lesson |
|-|-|-|
| The small trainer's, with 5 calls | about 0.2 s | up to 2 s |
| A minute in the largest raft, with 10 calls, on an open river | about 1.5 s | about 15 s |
| Five minutes with 71 calls, whose only trouble came before them | about 3 s | under a millisecond |
| Five minutes with 71 calls, whose trouble comes at its end | about 3 s | 3 to 5 minutes |
| A minute on the river with 10,000 rocks | up to about a minute | up to about a minute for each call |

## Paddling through a wave
When the usual raft, which is the one in the example, meets a single wave within 15 degrees of bow first, with its crew paddling forward, nobody goes overboard, so long as:

- the current is steady, and at most 3.5 m/s;
- the wave is at most 1 m high, and its reach is at least 2 m;
- there are at most six paddlers, each with a strength from 70 to 150 N.

These limits are inclusive. A current that changes sharply at the wave can still throw people, and circling back into a wave is a new meeting with it. Beyond the limits a wave may throw people, and a big, fast one does, such as a wave of 2 m in a current of 5 m/s. Paddling is no protection in a wave that's met sideways, or from a drill. Getting down still gives the best grip, though it won't stop a flip against a rock as leaning toward the rock can.

What keeps a crew aboard in a wave is their brace, and a rock ends it in only two ways: a tube strikes the rock at 2 m/s or more, measured straight toward it, or the raft is pinned. A gentler touch shows in the timeline as a hit, and costs no brace.

## Easy water
These hold for the usual raft with up to six paddlers, each of 40 to 130 kg and 70 to 150 N, in any seats. It may be at any heading, drifting or paddling forward, in a steady current of up to 3.5 m/s. The limits are inclusive. Other crews are accepted, but have neither promise.

- A single wave up to 2 m high, whose reach is at least ten times its height, never swamps the raft. A steeper one breaks gradually more, and breaks fully once its reach is down to three times its height.
- A single wave up to 0.3 m high throws nobody, whatever its reach, though it still lifts the raft. A higher one jolts the crew gradually more, and fully from 0.66 m.

## Draining
A self-bailing raft of any size that's drifting upright on flat water, in a steady current, empties as fast as its floor lets it, and comes back to the tilt that it has when it's dry. The limit is that it mustn't be overloaded, or heeled by its crew, so far that a tube would be under even with no water aboard. So this has to be less than 0.5:

    load / 750 + (width / 2 - 0.25) * sin(tilt)

Here `load` is the mass of the raft and the people in it, in kg for each square meter of its length times its width. `tilt` is how far they tip it, either way, when it's dry and on still water. These are all inside the limit:

- any raft that its crew keeps level, with a load of less than 375;
- any raft with a load of up to 80, wherever its crew sits, so long as they aren't leaning or reaching out;
- the usual raft with up to 1,000 kg of people, wherever they sit and however they lean.

## Answers that may surprise you
- **A lesson may cut a drill's rescue short,** since that's sometimes what saves the others. Someone whom a drill has left in the water can't fall, so it can also look better just for that.
- **Each piece of a crest is its own wave.** A raft that slides from one piece to the next meets it anew, and may lose its brace. So give a straight crest in one piece.
- **A raft that's stuck just past a gap's narrowest point isn't pinned,** since the squeeze holds it and not the current. One that slides around a rock slowly enough is pinned, even if it never stops, which is common in slow water.
- **A fall is put down to the last call, even if that repeats the one before.** So someone who was already down can be shown as waiting on a second `get_down`.

## What's proved
The proofs are about the library's decisions. The measurements that those rest on are only tested: where the raft and the people are, how fast they're moving, which rocks and waves are near and how near, and what the current is there.

**Calls**
- A paddler acts only on a call that the timeline shows they heard, and never before their own delay has passed. Every response in the timeline keeps this rule too.
- A call that they missed, or are still waiting on, changes nothing about their weight, strokes, grip or help for a swimmer. Someone who's acting on no call adds no thrust. That their body does what a call says is only tested.
- At any frame rate, each tick of 10 ms is worked out once, and in order. That the run then comes out the same is only tested.

**Seats and swimmers**
- Each person is either in their own seat or in the water, and `members()` says truly which. No two share a seat, and a flipped raft has nobody in it.
- A swimmer hears no call, acts on none, and is left out of the weights and strokes that move the raft.
- A swimmer is back aboard once they've been within 1.5 m of someone acting on `pull_in` for 3 s without a break. Nothing else brings them back.
- A drill puts the person who's named in the water, and adds one `drill` to the timeline. It changes nothing else, not even who will hear later calls. That they go over their own side is only tested.
- A drill is refused just when there's no such person or they're already in the water. It gives the right reason, and changes nothing.

**Bracing,** which is the extra grip in a wave that was met square
- A brace helps only someone who's acting on `forward` or `get_down`.
- It begins only as the raft comes onto a wave. Judging whether that was square, and how much grip the wave's height earns, are only tested.
- It ends at a hard strike on a rock, at a pin, or once the raft is its own length beyond the wave's reach. Only another wave can otherwise take it away, though each piece of a crest that's given in pieces is another wave.
- No brace helps anyone at a hard strike, or for 1 s after it. Telling a hard strike from a graze is only tested.
- A crew holds the raft up against a flip only if everyone aboard is braced, and only if it would stay up without the wave's slope. Working out whether it would, and that they then do hold it up, are only tested.
- In a wave or out of one, no command gives a better grip than `get_down`. That's about grip at one moment, and not about how a command tips or steers the raft.

**Pins**
- The raft is reported as pinned just when it has been held for the last 1 s without a break, on one rock or another. Held means all three of these:
  - it's moving at no more than 0.3 m/s, and turning at no more than 0.3 rad/s;
  - a tube is within 2 cm of the rock;
  - the current runs at 0.5 m/s or more toward the rock, or into a wedge where two tubes are within 1 mm of rock.

**The debrief**
- A run's trouble has a flip, a pin, a swamping, someone overboard or a rock hit just when its timeline shows one. A drill is none of those. That the timeline records each of them, the counts of people and rocks, and which figure outweighs which, are only tested.
- A move changes only the times of the calls that it names. It's allowed just when it keeps the calls in order, and puts none before the launch.
- A late call, or a lesson, gives the trouble of its own try, which is better than the real run's, and its move holds up. No other earlier move that's allowed and holds up does better, ties go as NOTES.md says, and there's a lesson if any such move helps. For the lesson, that covers the moves that put a call before the run's last new trouble. That no other move could help is only tested.
- No later move within the time to spare is worse than the real run. Unless that time is 3,000 ms, the next move is worse or isn't tried, and the answer says which.
- Those last two rules are proved of the search that picks among the tries. That `timing()` and `lesson()` give it the right run, call and time of trouble, and return what it finds, is only tested.
- A lesson's try is better than the real run at the clock, and no worse once both are played on for 30 s, or to the 24-hour limit. That a run which is played on comes out as a new run would is only tested.
- A try ends at the run's own clock. That it starts from the same launch, makes its calls and the run's drills on time, and comes out as a new run would, is only tested.

## What's only tested
- All of the physics: drift, spin, bending, strokes, waves, tipping, swamping, falls and swimming. Its numbers are tuned to look right, and not measured.
- The rule on paddling through a wave, on at least 600 random crews and waves inside its limits, in steady currents. That a wave with no height helps nobody, on 200 eddy lines.
- That a graze loses nobody from a crew that paddled square, on 200 random runs, and that a brace saves nobody from a hard strike, on 300.
- That a swell never swamps the raft, on 300 random crews and waves, and that a small wave throws nobody, on 400. Those crews go beyond the limit on weights. Both are also tried on 150 lopsided crews inside it, and 1,500 more have to have grip to spare on the steepest small waves.
- That a full raft drains on flat water, on at least 250 random rafts and crews inside the limit.
- That the rules on paddling through a wave and on easy water hold for whoever a drill leaves aboard, on at least 600 square waves, 150 swells and 150 small waves.
- How often a paddler hears, how the river's noise and the seed change that, and that one who heard responds within 10 ms of their delay.
- That the raft never goes through a rock or comes apart, on 300 random rivers, rafts and crews, and on 150 fast runs into cliffs, funnels, sieves and posts. The 300 also try the frame rate, and that the timeline agrees with `members()` and `condition()`. So do 150 more that have drills.
- That a raft which the current has stopped on rocks is reported as pinned, on 200 random runs.
- That a swimmer slides along a bank and never gets through one, on 250 random banks and rings of rocks.
- That a launch is refused just when it's on a rock, on 20,000 random rafts and rocks.
- That a debrief's timings and lesson are those that new runs give, at any frame rate, and that the run goes on as if nobody had asked, on 24 random runs, and on 40 with drills. Asking can't change a run, since the compiler only lets it read one.
- That a guide who follows a lesson, or makes a late call on time, is no worse off 30 s later, on 20 more runs at waves that stall the raft.
- What each person who fell had made of the last call, and that no drill is among the falls, on the 450 random rivers.
- That calls long after the last new trouble add next to no time to a lesson, on nine timed runs.
- The C++ wrapper and the trainer, by test/hosts.sh.

## What's checked at run time
A number that's out of range, a bad seat, a launch on a rock, a clock that goes backward, a number that no call has or a drill that's refused throws `std::invalid_argument`, and changes nothing. Indexes and integer arithmetic inside the library are guarded, so a bug there would abort the process.
