#!/bin/sh
# Runs test/seeds.sh with 20 seeds for its slowest tests too. Run it from the package's folder.
exec test/seeds.sh 20
