#!/bin/sh
# Only a built program shows how long learning takes.
set -e
stet build bench/wrappers.stet -o tmp/wrappers --quiet
tmp/wrappers
