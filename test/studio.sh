#!/bin/sh
# Runs four weeks of a studio's work on terabytes of scenes. It fails if a limit is broken, or if
# the busy parts haven't reached the fast device by the end of a week.
set -e
stet build bench/main.stet -o tmp/bench
tmp/bench
