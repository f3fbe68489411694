#!/bin/sh
# Builds the library and runs its C++ callers. It runs in the package's folder.
set -eu

stet build --lib c rapid.stet -o dist/c
(cd dist/c && cc -O2 -c rapid_rt.c rapid_try.c && ar rs librapid.a rapid_rt.o rapid_try.o)

compile() {
  c++ -std=c++17 -O2 -Wall -Wextra -Werror -Idist/c "hosts/cpp/$1.cpp" dist/c/librapid.a -pthread -o "dist/$1"
}

compile tests
dist/tests

compile trainer

# The same calls get through cleanly when they're early enough, and cost swimmers when they aren't.
dist/trainer > dist/on_time.txt
grep -q 'is afloat, .* 0 overboard' dist/on_time.txt
if grep 'hits the boulder' dist/on_time.txt; then exit 1; fi

dist/trainer 2000 > dist/late.txt
grep -q 'hits the boulder' dist/late.txt
grep -q 'OVERBOARD' dist/late.txt
