#!/bin/sh
# Only a built program shows how long learning takes.
set -e
stet build bench/gaps.stet -o tmp/gaps --quiet
tmp/gaps
