#!/bin/sh
# Runs bench/costs/ on an optimized build. A .stet script in this folder would get a development
# build, where searching a full backlog is several times slower, which skews the ratios.
set -e
stet build bench/costs/main.stet -o tmp/costs
tmp/costs
