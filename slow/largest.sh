#!/bin/sh
# Audits jobs with the most pieces, leftovers and flaws that one wood can have. Set PROGRAM to the
# built program's full path. With an optimized build it takes about half a minute.
set -eu

tests=$(cd "$(dirname "$0")/../test" && pwd)
folder=$(mktemp -d)
trap 'rm -r "$folder"' EXIT
cd "$folder"
"$tests/audit_grain.sh" 30000
rm next
"$tests/audit_flaws.sh" 30000
"$tests/shortest_first.sh" 30000
