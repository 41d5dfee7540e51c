#!/bin/sh
# Runs test/large_fleets.sh on whole months, which takes several minutes and about 1 GB of disk.
# From the project's top: stet build && PROGRAM=$PWD/tmp/main slow/full_months.sh
set -eu

script=$(cd "$(dirname "$0")/../test" && pwd)/large_fleets.sh
folder=$(mktemp -d)
trap 'rm -r "$folder"' EXIT
cd "$folder"
"$script" 31
