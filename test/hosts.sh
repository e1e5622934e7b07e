#!/bin/sh
# Runs the C++ tests, the small caller and README.md's examples. It runs in the package's folder.
set -eu

mkdir -p dist/hosts
awk '/^```/ { file = "" } file { print >file } /^```cpp/ { file = "dist/hosts/readme" ++n ".cpp" }' README.md
hosts/cpp/build.sh dist/hosts hosts/cpp/tests.cpp hosts/cpp/pinned.cpp hosts/cpp/memory_study.cpp \
  dist/hosts/readme[123].cpp
cd dist/hosts

./tests
./pinned

./memory_study 2 2027 >pilot.csv 2>pilot.audit
./memory_study 12 2027 >full.csv 2>full.audit
test "$(wc -l <full.csv)" -eq $((1 + 12 * 108))
head -n $((1 + 2 * 108)) full.csv | cmp - pilot.csv
test "$(grep -c 'UNEVEN\|breaks' full.audit)" -eq 0

# A study that's under way depends on its seed giving the same lists after the library is rebuilt.
# If this has to change, tell the lab first.
test "$(cksum <full.csv)" = "3890561913 34745"
test "$(cksum <full.audit)" = "1447466032 3700"

test "$(./readme1 | cksum)" = "1357545614 995"
test "$(./readme2 | grep -c 'first shown')" -eq 80
test "$(./readme2 | cksum)" = "1895164123 4366"
test "$(./readme3 | tr '\n' ' ')" = "0 10 20 30 "

status=0
./memory_study -1 2027 2>refusal || status=$?
test "$status" -eq 1
grep -qx 'memory_study: the number of participants is negative' refusal
