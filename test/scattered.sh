#!/bin/sh
# This takes a few seconds, and many minutes if a call's time grows with the number of pieces.
set -e
stet build bench/scattered.stet -o tmp/scattered
timeout 60 tmp/scattered
