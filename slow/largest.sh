#!/bin/sh
# Runs test/run.py with the most employees allowed, with a floor and without, which takes a few
# minutes. Give it the built program's path.
set -e
PROGRAM=$(realpath "$1")
script=$(realpath "$(dirname "$0")/../test/run.py")
folder=$(mktemp -d)
trap 'rm -rf "$folder"' EXIT
for floor in 250 0; do
  mkdir "$folder/$floor"
  cd "$folder/$floor"
  PROGRAM=$PROGRAM PORT=${PORT:-18080} EMPLOYEES=2000 MIN_PRICE=$floor python3 "$script"
done
