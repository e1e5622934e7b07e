#!/bin/sh
# Builds the library for C++, and runs the C++ tests and the small caller. It runs in the package's folder.
set -eu

stet build --lib c trialorders.stet -o dist/c
(cd dist/c && cc -O2 -c trialorders_rt.c trialorders_try.c)

compile() {
  c++ -std=c++20 -O1 -Wall -Wextra -Werror -isystem dist/c -Ihosts/cpp "$1.cpp" \
    dist/c/*.o dist/c/libtrialorders.a -pthread -o "dist/$(basename "$1")"
}

compile hosts/cpp/tests
dist/tests

compile hosts/cpp/memory_study
dist/memory_study 2 2027 >dist/pilot.csv 2>dist/pilot.audit
dist/memory_study 12 2027 >dist/full.csv 2>dist/full.audit
test "$(wc -l <dist/full.csv)" -eq $((1 + 12 * 108))
head -n $((1 + 2 * 108)) dist/full.csv | cmp - dist/pilot.csv
test "$(grep -c 'UNEVEN\|breaks' dist/full.audit)" -eq 0

# A study that's under way depends on its seed giving the same lists after the library is rebuilt.
# If this has to change, tell the lab first.
test "$(cksum <dist/full.csv)" = "3890561913 34745"
test "$(cksum <dist/full.audit)" = "1447466032 3700"

awk '/^```/ { file = "" } file { print >file } /^```cpp/ { file = "dist/readme" ++n ".cpp" }' README.md
compile dist/readme1
test "$(dist/readme1 | cksum)" = "1357545614 995"
compile dist/readme2
test "$(dist/readme2 | grep -c 'first shown')" -eq 80
test "$(dist/readme2 | cksum)" = "1895164123 4366"
compile dist/readme3
test "$(dist/readme3 | tr '\n' ' ')" = "0 10 20 30 "

status=0
dist/memory_study -1 2027 2>dist/refusal || status=$?
test "$status" -eq 1
grep -qx 'memory_study: the number of participants is negative' dist/refusal
