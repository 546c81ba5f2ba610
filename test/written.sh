#!/bin/sh
# This takes a few seconds, and minutes if migration plans afresh for every few moves.
set -e
stet build bench/written.stet -o tmp/written
timeout 90 tmp/written
