#!/bin/sh
# Only a built program shows how long learning takes.
set -e
stet build bench/products.stet -o tmp/products --quiet
tmp/products
