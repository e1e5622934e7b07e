#!/bin/sh
# Builds the library for C++, and runs the C++ tests. It runs in the package's folder.
set -eu

stet build --lib c trialorders.stet -o dist/c
(cd dist/c && cc -O2 -c trialorders_rt.c trialorders_try.c)

compile() {
  c++ -std=c++20 -O1 -Wall -Wextra -Werror -isystem dist/c "hosts/cpp/$1.cpp" \
    dist/c/*.o dist/c/libtrialorders.a -pthread -o "dist/$1"
}

compile tests
dist/tests
