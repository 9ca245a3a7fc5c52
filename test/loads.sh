#!/bin/sh
# Runs each of bench/loads.stet's loads through the built package, within its time limits.
set -e
stet build bench/loads.stet -o tmp/loads-under-test
tmp/loads-under-test broken spine brief tiers cables rings ladder ladders
