#!/bin/sh
# Runs bench/loads.stet's loads through the built package, within their time limits. The largest is
# left to slow/spine.sh.
set -e
stet build bench/loads.stet -o tmp/loads-under-test
tmp/loads-under-test broken spine brief tiers ducts rings ladder ladders
