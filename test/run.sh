#!/bin/sh
# Tests the output and exit codes of the built program, $PROGRAM. It runs in an empty folder.
set -eu
. "$(dirname "$0")/helpers.sh"

printf 'step weigh: operator\nstep verify: operator\ndifferent weigh, verify\n' > procedure
printf 'Ana: operator\n' > roster
expect_exit 1 procedure roster
expect_text out 'Branch 1: IMPOSSIBLE'

printf 'Ben: operator\nCy: operator\n' >> roster
expect_exit 0 procedure roster
expect_text out 'All clear.'

expect_exit 2 procedure missing
expect_text err 'no such file or folder'

expect_exit 0 --help
expect_text out usage
