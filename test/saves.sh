#!/bin/sh
# This takes a few seconds, and minutes if a time grows with the square of a file's gaps.
set -e
stet build bench/saves.stet -o tmp/saves
timeout 90 tmp/saves
