#!/bin/sh
# This takes ten seconds or so, and minutes if a call's time grows with the rest of the volume.
set -e
stet build bench/scattered.stet -o tmp/scattered
timeout 90 tmp/scattered
