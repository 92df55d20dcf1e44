#!/bin/sh
# Runs test/idle.stet with 1,000 supervisors of 50,000 children each. Start it from the project's top.
set -e
stet build test/idle.stet -o tmp/idle
tmp/idle 1000
