#!/bin/sh
# Runs the C++ tests of designs with little slack. It has its own folder, since it runs beside hosts.sh.
set -eu

hosts/cpp/build.sh dist/seeds hosts/cpp/seeds.cpp
dist/seeds/seeds "$@"
