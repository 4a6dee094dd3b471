#!/bin/sh
# Runs bench/frames.stet, whose time limits are for an optimized build.
set -e
stet build bench/frames.stet -o tmp/frames
tmp/frames
