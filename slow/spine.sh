#!/bin/sh
# Cuts and repairs a spine under 100,000 paths, and again without them. Filling the network takes
# about a minute, so the gate doesn't run this. Run it from the project's top.
set -e
stet build bench/loads.stet -o tmp/loads-at-full-size
tmp/loads-at-full-size large-spine
