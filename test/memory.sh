#!/bin/sh
# Runs each case of bench/memory.stet in a process of its own, since a peak never comes down.
# The limits are for an optimized build, and a script that's written in Stet gets a development one.
set -e
stet build bench/memory.stet -o tmp/memory
cases=$(tmp/memory)
for case in $cases; do tmp/memory "$case"; done
