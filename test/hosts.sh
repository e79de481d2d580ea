#!/bin/sh
# Builds the library for C++, and runs the programs in hosts/cpp. It starts in the package's folder.
set -eu

stet build --lib c rover.stet -o dist/c
(cd dist/c && cc -O2 -c rover_rt.c rover_try.c)

compile() {
  name=$1
  shift
  c++ -std=c++17 -Wall -Wextra -Werror "$@" -Idist/c "hosts/cpp/$name.cpp" \
    dist/c/rover_rt.o dist/c/rover_try.o dist/c/librover.a -pthread -o "dist/$name"
}

compile tests
dist/tests

compile out_of_memory
dist/out_of_memory

compile planner
dist/planner hosts/cpp/flight.rules hosts/cpp/arm.rules > dist/planner.out
diff hosts/cpp/planner.expected dist/planner.out

compile large_day -O2
dist/large_day

compile costs -O2
dist/costs

compile usual_costs -O2
dist/usual_costs
