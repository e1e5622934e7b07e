#!/bin/sh
# usage: hosts/cpp/build.sh FOLDER SOURCE...
# Builds the library in FOLDER for testing, and a program there from each C++ source, named after it.
# Run it from the package's folder.
set -eu

folder=$1
shift
stet build --lib c trialorders.stet -o "$folder"
(cd "$folder" && cc -O2 -c trialorders_rt.c trialorders_try.c)
for source in "$@"; do
  c++ -std=c++20 -O1 -Wall -Wextra -Werror -isystem "$folder" -Ihosts/cpp "$source" \
    "$folder"/*.o "$folder/libtrialorders.a" -pthread -o "$folder/$(basename "$source" .cpp)"
done
