#!/bin/sh
# Adds the library to a new program, as a studio's booking system would, and runs README.md's example.
set -eu
library=$(cd "$(dirname "$0")/.." && pwd)
scratch=$(mktemp -d)
trap 'rm -rf "$scratch"' EXIT

stet new "$scratch/booking" tool empty
cd "$scratch/booking"
stet add "$library" studio/spacing
sed -n '/^```stet$/,/^```$/p' "$library/README.md" | sed '/^```/d' > src/main.stet
stet run src/main.stet > report.txt
grep -x '2027-03-29 mon  laser  4 of 4  moved from 2027-01-25' report.txt
grep -x '2027-02-15 mon  laser  2 of 4  fixed' report.txt
grep -x 'Exchanged: the laser on 2027-03-29 for 1 facial.' report.txt
