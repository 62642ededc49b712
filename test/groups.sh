#!/bin/sh
# Only a built program shows how long learning takes.
set -e
stet build bench/groups.stet -o tmp/groups --quiet
tmp/groups
