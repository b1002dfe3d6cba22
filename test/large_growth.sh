#!/bin/sh
# Follows the README's advice for staying fast, for an hour of frames in a built program.
set -eu
folder=$(mktemp -d)
trap 'rm -rf "$folder"' EXIT
stet build bench/growth.stet -o "$folder/growth"
"$folder/growth"
