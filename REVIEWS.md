# Reviews
The bugs below have since been fixed, and the owner has settled the questions. README.md says what holds today.

## 2027-01-09, of commit 6874793
Everything was run from C++, through rapid.hpp. Unless a case says otherwise, it has the usual raft (`{4.3, 2.0, 4, 70, 0.7, 30}`), launched at (0, 0) with a heading of 0 and a seed of 1, in a steady current along +x. Six paddlers fill rows 0 to 2, left before right, each of 75 kg and 100 N. Everyone has an attention of 1 and a delay of 500 ms.

### Bugs, worst first
**1. A small wave throws someone, inside the limits of rule 10.**
- Input: a current of 2.3 m/s, and a wave 0.3 m high with a reach of 0.3 m, from (19, -60) to (19, 60). The heading is 2.3 radians, and `forward` is called at 0 ms. The crew is row 0 right (45 kg, 150 N), row 1 left (30 kg, 150 N), row 1 right (115 kg, 130 N) and row 2 right (140 kg, 70 N).
- Right answer: nobody falls. README.md's "Easy water" says that a single wave up to 0.3 m throws nobody, at any heading and any reach, and sets no limit on weights or seats.
- It did: person 3 goes overboard at 21,530 ms. With no wave, nobody does.
- A lower wave does it too: 0.2 m high with a reach of 0.2 m, from (11, -60) to (11, 60), at 2.2 m/s with a heading of -2.1, and `forward` at 0 ms. The crew is row 0 left (125 kg, 150 N), row 1 left (120 kg, 150 N), row 2 left (140 kg, 150 N), row 2 right (30 kg, 70 N) and row 3 left (85 kg, 150 N). Person 3 falls at 11,400 ms.
- It's rare. Each case that a search found had a lopsided crew, and it found none with everyone from 40 to 130 kg.

**2. A self-bailing raft that's a little wider than the usual one stays full for good, on flat water.**
- Input: the raft `{4.9, 2.3, 4, 80, 0.7, 30}`, with a heading of 0.3. The current is 4 m/s, and a wave 2 m high with a reach of 3 m runs from (20, -60) to (20, 60). Nothing is called. The raft is swamped at 4,510 ms, all six fall, and it drifts on, upright.
- Right answer: it drains and levels out in about a minute. Its floor lets out 30 liters a second, and it's empty of people and drifting with flat water. The same raft at a width of 2.0 m has `drained` at 43,330 ms, and is dry by 60,000.
- It did: it has 1,588 liters at 10,000 ms, and then fills up again. At one minute, ten minutes and an hour, 14 km past the wave, it's brim full at 1,690 liters, swamped, and tilted by 0.43 radians.
- It happens with people aboard too: with a wave of 1.5 m and a heading of 1.57, three stay in, and it's as full after an hour. Of 54 such swampings at various speeds, heights and headings, 14 hadn't drained after five minutes in this raft, 23 of 53 in one of 6 m by 2.8 m, and none in the usual raft.

**3. The lesson of a five-minute run takes five minutes, though no call in it could have helped.**
- Input: a current of 5 m/s, a rock of radius 0.5 at (20, 1.3), and a wave 0.8 m high with a reach of 2 m, from (40, -60) to (40, 60). The delays are 500, 1,000 and 1,500 ms by row. `get_down` is called at 7,000 ms. From 20,000 ms the guide calls `forward` and `stop` by turns, every 4,000 ms. `lesson()` is asked for at 300,000 ms, after 71 calls.
- Right answer: no lesson, in seconds at most. The only trouble is a touch on the rock at 3,650 ms, and every call is more than 3,000 ms after it. The run itself takes 0.08 s, and asked at 20,000 ms the same answer takes 0.6 s.
- It did: gave no lesson, after 311 s. A like run took 9 s for one minute with 13 calls, 39 s for two minutes with 28, and 258 s for five with 73. README.md gives the number of tries, but its table stops at a minute's run.

**4. A swell swamps the raft, inside the limits of rule 10.**
- Input: a current of 1.3 m/s, and a wave 2 m high with a reach of 20 m, from (23, -5) to (23, 5). The heading is 3.0 radians, and `forward` is called at 0 ms. Four paddlers of 250 kg and 70 N sit on the left, in rows 0 to 3.
- Right answer: it's never swamped, by README.md's "Easy water". No real crew is like this, but the limits allow it, and tests/easy_water.tests draws it.
- It did: `swamped` at 35,960 ms. With no wave, it isn't. Each case found had about a tonne on one tube, and took over 30 s.

### For the owner to decide
These follow from README.md or NOTES.md as written, but could mislead a guide.
- **Should a crest that's given in pieces count as one wave?** A curved crest can only be given that way. Take two paddlers of 70 N in row 0, a current of 1.3 m/s, a heading of 10 degrees and `forward` at 0 ms. A wave 1 m high with a reach of 2 m, from (8, -60) to (8, 60), throws nobody. Split at (8, 0), the water is the same, but the raft flips at 13,620 ms. Splitting a crest lost people in 2 of 480 slow and fast runs.
- **Should a raft that's stuck just past the narrowest point of a gap be trouble?** At 3 m/s, between rocks of radius 0.5 at (12, 1.4875) and (12, -1.4875), it's still there after ten minutes. It's never pinned, so the debrief counts only two rocks hit.
- **Should a lesson cut a drill's rescue short?** This is the open question in NOTES.md, and it happens as that says. Likewise, with both of README.md's additions to its example, the lesson is that `pull_in` was 1,500 ms late, which puts it before the drill, with nobody in the water.

### Tried, and found nothing
- 43,000 random runs at the ends of every range, with rough currents, calls, drills and coordinates near 10,000 km. There was no panic, no rock under the floor, and no swimmer in a rock. A tube was at most 4 cm into one.
- About 240,000 runs of a search against rule 7, with slanted currents, short crests and odd crews. Nobody fell.
- 150,000 passes by a small rock. It never moved the raft without a hit in the timeline. Of 2,109 rafts that stuck on rocks in other runs, each was reported as pinned.
- Drills and rescues in nearly 3,000 rafts of every size. Everyone was pulled in.
- 58 lessons played again as new runs, a millisecond at a time, with drills and calls in the same millisecond. Each had the trouble that it gave.
- A wave given twice, a ripple behind a wave, an empty crew, NaN, the ends of each integer, a run going on after each refusal, eight runs on eight threads, and how evenly small seeds decide who hears.
- README.md's examples, and the small trainer from 0 to 60,000 ms late.

## 2027-01-09, a second look, of commit 831f4ba
The code is as it was for the review above, so its bugs and questions still stand. This one looked elsewhere, and **found no new bug**. Everything was run from C++, with the same raft, crew and launch as above unless a case says otherwise.

### For the owner to decide, worst first
Each follows from README.md or NOTES.md as written, but could mislead a guide.

**1. Should a lesson count a try whose raft isn't yet through the rapid?** README.md says to ask once the raft is through, so that a move which only puts trouble off can't look as if it avoids it. That isn't enough, since the try's raft can be far behind the real one.
- Input: a current of 2 m/s, and a wave 1.2 m high with a reach of 2 m, from (30, -60) to (30, 60). `lean_left` is called at 8,000 ms and `back` at 14,000. The raft is swamped and loses nobody. `lesson()` is asked for at 28,000 ms, when the raft is 16 m past the crest.
- It gave: `lean_left` was 2,200 ms late, onward, and the better run has no trouble.
- A new run with those calls is still stalled in the wave at 28,000 ms. At 31,230 it flips, and all six fall. So the lesson is true by rule 12, but a guide who follows it does far worse, and nothing in the answer warns of that.
- Asked at 20,000, 25,000, 31,000 or 32,000 ms, the lesson also has no trouble and also ends in a flip. Asked at 40,000, there's none.
- It's uncommon. Of about 800 lessons that were asked for 15 m past a wave or a rock, 4 were no better than the real run once they were played on, and each of those had two calls or more. None of 96 from the small trainer's rapid changed.

**2. Should a raft that slides slowly around a rock, and never stops, be pinned?** It meets README.md's limit of 0.3 m/s, but the current is carrying it past. The debrief then ranks that run below one that was swamped.
- Input: a current of 1 m/s, a rock of radius 2 at (10, 1.5), and no calls.
- It gave: `pinned` at 10,410 ms and `freed` at 11,590, and the trouble has a pin. The raft never went slower than 0.25 m/s in that time. At 0.6 m/s the same rock pins it for 100 ms.
- It's common in slow water. Of 400 drifts at a rock at 1 m/s, 250 were pinned, and 153 of those slid off with no call. At 3 m/s it was 37 of 123.

**3. Should a repeated call hide that someone was already doing it?**
- Input: a current of 6 m/s, and a rock of radius 2 at (40, 0). `get_down` is called at 0 ms, and again at 5,900. All six fall by 6,040 ms.
- It gave: each of them fell while waiting on `get_down`, with 360 to 410 ms of delay left. That reads as "call earlier", though they had all been down since 500 ms.

### Tried, and found nothing
- 3,000 runs with rocks and waves, each mirrored, turned, moved 4,000 km, and with its crew or its crests' ends reversed. The trouble was always the same. Listing two rocks in the other order changed it in 2, once by a flip.
- Rule 7 on 18,000 pairs of waves, on 60,000 waves with a ripple running through them, and on 32,000 grazes of up to 1.9 m/s. Nobody was lost to the second wave, the ripple or the graze.
- Rules 7 and 10 on 68,000 runs in slow water, with crews of 45 to 120 kg. In 5,000 of them the raft stayed in the wave for ten minutes.
- Rule 9 on 6,000 rocks met broadside. Leaning toward the rock never flipped a raft that getting down kept up.
- Rule 16, against the commit before the drill. 400 runs ended in just the same place with the same trouble, and took the same count of instructions to within 0.001%.
- Each command on still water, in rafts of 3 to 6 m, and 25,000 slow drifts into rocks. Nobody fell at 1.4 m/s or less.
- 2,400 rescues beside banks and rocks, in shear and in waves. Everyone was pulled in.
- Pins on maps whose current bends around a rock or is zero inside it, and 5,000 rafts that stuck after a call. The only ones that went unreported were in a current that the rock had slowed from 1 m/s, or just past a gap's narrowest point, as above.
- A map of 16 million points, a ledge of 4,500 small rocks, 16 swimmers among 10,000 rocks, and a call in every frame for ten minutes. None took over 5 s.
- A run that's made, used, debriefed and freed on different threads, and 9,000 refused launches, also under the address sanitizer. Memory didn't grow. Floating-point traps, the release build, C++20, two source files and linking a shared library were all fine.
