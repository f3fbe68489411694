# Notes

## Open questions
- The spec names only "lean" and "paddle" as commands. I chose the usual paddle-raft calls. Does the outfitter teach others?
- The spec gives no measurements. Drag, grip, tipping and the rest are tuned to look right, and not fitted to a real raft. A working guide should try them.
- The spec doesn't say where a run ends, so the library has no finish line and no score. The trainer decides both.

## Rules that must always hold
1. A paddler acts only on a command that they heard, and only after their own delay.
2. Each person is either in one seat or in the water, and no two people share a seat.
3. A swimmer adds no strokes.
4. The raft counts as pinned only while current holds it against a rock.
5. The raft never goes through a rock, and never comes apart.
6. The same river, crew, seed and calls give the same run, whatever the trainer's frame rate.

## Other rules
