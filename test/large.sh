#!/bin/sh
# Runs the benchmarks that check their own results at full size, side by side. Each is built first,
# since a Stet script would run as a development build, whose extra checks make these sizes take
# minutes.
set -eu
folder=$(mktemp -d)
trap 'rm -rf "$folder"' EXIT

runs=
for name in copies growth saves; do
  (stet build "bench/$name.stet" -o "$folder/$name" && "$folder/$name") &
  runs="$runs $!"
done

status=0
for run in $runs; do wait "$run" || status=1; done
exit "$status"
