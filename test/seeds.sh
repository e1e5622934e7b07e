#!/bin/sh
# Runs the C++ tests of designs with little slack. It has its own build, since it runs beside hosts.sh.
set -eu

stet build --lib c trialorders.stet -o dist/seeds
(cd dist/seeds && cc -O2 -c trialorders_rt.c trialorders_try.c)
c++ -std=c++20 -O1 -Wall -Wextra -Werror -isystem dist/seeds hosts/cpp/seeds.cpp \
  dist/seeds/*.o dist/seeds/libtrialorders.a -pthread -o dist/seeds/tests
dist/seeds/tests "$@"
