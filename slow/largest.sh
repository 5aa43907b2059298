#!/bin/sh
# Audits a job with the most pieces and leftovers that one wood can have. Set PROGRAM to the built
# program's full path. It takes seconds in an optimized build, but minutes in a development one.
set -eu

audit=$(cd "$(dirname "$0")/../test" && pwd)/audit.sh
folder=$(mktemp -d)
trap 'rm -r "$folder"' EXIT
cd "$folder"
"$audit" 30000
