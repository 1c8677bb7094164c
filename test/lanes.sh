#!/bin/sh
# Compares the built program's lanes with the plain version, on generated pages.
set -e
. "$(dirname "$0")/helpers.sh"

check_lanes 15 37 200 100

# A homepage with long lists of files, which packs.stet loads.
make_mix mobile,1,4000,40000,5,60,1,4
make_marketplace 3 60 300000 15
check --connections mix.csv --visitors 70
