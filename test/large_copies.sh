#!/bin/sh
# Checks that saving and restoring a timeline makes it quick to copy again, after a busy moment.
set -eu
folder=$(mktemp -d)
trap 'rm -rf "$folder"' EXIT
stet build bench/copies.stet -o "$folder/copies"
"$folder/copies"
