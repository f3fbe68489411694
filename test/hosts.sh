#!/bin/sh
# Builds the library and runs its C++ callers. It runs in the package's folder.
set -eu

stet build --lib c rapid.stet -o dist/c
(cd dist/c && cc -O2 -c rapid_rt.c rapid_try.c && ar rs librapid.a rapid_rt.o rapid_try.o)

compile() {
  c++ -std=c++17 -O2 -Wall -Wextra -Werror -Idist/c -Ihosts/cpp "$1" dist/c/librapid.a -pthread -o "$2"
}

compile hosts/cpp/tests.cpp dist/tests
dist/tests

# README.md's example runs as it's shown there, and prints what README.md says.
readme_block() { sed -n "/^\`\`\`$1\$/,/^\`\`\`\$/p" README.md | sed '1d;$d'; }

readme_block cpp > dist/example.cpp
compile dist/example.cpp dist/example
dist/example > dist/example.txt
readme_block text | diff - dist/example.txt

compile hosts/cpp/trainer.cpp dist/trainer

# The same calls get through cleanly when they're early enough, and cost swimmers when they aren't.
dist/trainer > dist/on_time.txt
grep -q 'is afloat, .* 0 overboard' dist/on_time.txt
if grep 'hits the boulder' dist/on_time.txt; then exit 1; fi

dist/trainer 2000 > dist/late.txt
grep -q 'hits the boulder' dist/late.txt
grep -q 'OVERBOARD' dist/late.txt

# The debrief is all that follows the raft's condition.
debrief() { sed '1,/^The raft is .* aboard/d' "$1" | sed 1d; }

debrief dist/late.txt > dist/debrief.txt
diff - dist/debrief.txt <<'END'
The run had 4 people overboard and 1 rock hit.
Eli fell at 10.94 s, while acting on "turn right".
Cho fell at 11.04 s, while acting on "turn right".
Ana fell at 11.06 s, while acting on "turn right".
Fay fell at 11.06 s, while waiting on "turn right", with 40 ms of delay left.
The lesson is that "turn left" was late by 400 ms. Moving it alone gives no trouble.
END

debrief dist/on_time.txt > dist/debrief.txt
diff - dist/debrief.txt <<'END'
The run had no trouble.
There's no lesson, since no call would have done better up to 3 s earlier.
Moved alone, "turn left" had 500 ms to spare, before a worse run.
Moved alone, "forward" had 1700 ms to spare, before a worse run.
Moved alone, "turn right" had 1500 ms to spare, before a worse run.
Moved alone, "stop" had 800 ms to spare, before a worse run.
Moved alone, "get down" had 3000 ms to spare.
END

# A lesson may move all the later calls too.
dist/trainer 4000 > dist/later.txt
debrief dist/later.txt > dist/debrief.txt
diff - dist/debrief.txt <<'END'
The run had 3 people overboard and 1 rock hit.
Dev fell at 10.96 s, while acting on "forward".
Fay fell at 10.96 s, having missed "forward".
Eli fell at 10.99 s, having missed "forward".
The lesson is that "turn left" was late by 2500 ms. Moving it and all later calls gives no trouble.
END

# A lesson's run may still have trouble.
dist/trainer 6000 > dist/flipped.txt
grep -qxF 'The raft is flipped, with 0 liters aboard and 6 overboard.' dist/flipped.txt
debrief dist/flipped.txt | sed -n '1p;$p' > dist/debrief.txt
diff - dist/debrief.txt <<'END'
The run had a flip, 6 people overboard, a pin and 1 rock hit.
The lesson is that "turn left" was late by 1800 ms. Moving it alone gives 2 people overboard and 1 rock hit.
END

# A guide who is too late to make any call gets no lesson, and no time to spare.
dist/trainer 60000 > dist/silent.txt
if grep -e 'Guide:' -e 'to spare' dist/silent.txt; then exit 1; fi
debrief dist/silent.txt | sed -n '1,2p;$p' > dist/debrief.txt
diff - dist/debrief.txt <<'END'
The run had 6 people overboard, a pin and 1 rock hit.
Ben fell at 10.85 s, before any call.
There's no lesson, since no call would have done better up to 3 s earlier.
END

expect_usage() {
  status=0
  dist/trainer "$@" > dist/output.txt 2> dist/errors.txt || status=$?
  test "$status" -eq 2
  test ! -s dist/output.txt
  echo 'usage: trainer [MILLISECONDS_LATE, from 0 to 60000]' | diff - dist/errors.txt
}

for late_ms in abc 12x -1 60001; do expect_usage "$late_ms"; done
expect_usage 1000 2000
