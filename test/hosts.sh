#!/bin/sh
# Builds the library and runs its C++ callers. It runs in the package's folder.
set -eu

stet build --lib c rapid.stet -o dist/c
(cd dist/c && cc -O2 -c rapid_rt.c rapid_try.c && ar rs librapid.a rapid_rt.o rapid_try.o)

compile() {
  c++ -std=c++17 -O2 -Wall -Wextra -Werror -Idist/c "hosts/cpp/$1.cpp" dist/c/librapid.a -pthread -o "dist/$1"
}

compile tests
dist/tests
