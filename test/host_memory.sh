#!/bin/sh
# Runs each case of bench/host_memory.stet in a process of its own, since a peak never comes down.
# The limits are for an optimized build, and a script that's written in Stet gets a development one.
set -e
stet build bench/host_memory.stet -o tmp/host_memory
cases=$(tmp/host_memory)
for case in $cases; do tmp/host_memory "$case"; done
