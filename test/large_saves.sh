#!/bin/sh
# Saves and restores at full size. The program is built first, since a Stet script would run as a
# development build, whose extra checks make these sizes take minutes.
set -eu
folder=$(mktemp -d)
trap 'rm -rf "$folder"' EXIT
stet build bench/saves.stet -o "$folder/saves"
"$folder/saves"
