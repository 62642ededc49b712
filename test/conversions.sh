#!/bin/sh
# Only a built program shows how long learning takes.
set -e
stet build bench/conversions.stet -o tmp/conversions --quiet
tmp/conversions
