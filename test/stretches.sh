#!/bin/sh
# This takes twenty seconds or so. It fails if the time to move a file's stretches grows much faster
# than their number.
set -e
stet build bench/stretches.stet -o tmp/stretches
timeout 180 tmp/stretches
