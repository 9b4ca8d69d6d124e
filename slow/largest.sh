#!/bin/sh
# Runs test/run.py with the most employees allowed, which takes a few minutes. Give it the built
# program's path.
set -e
PROGRAM=$(realpath "$1")
script=$(realpath "$(dirname "$0")/../test/run.py")
folder=$(mktemp -d)
trap 'rm -rf "$folder"' EXIT
cd "$folder"
PROGRAM=$PROGRAM PORT=${PORT:-18080} EMPLOYEES=2000 python3 "$script"
