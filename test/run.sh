#!/bin/sh
# Runs the built program, $PROGRAM, in an empty folder.
set -eu

"$PROGRAM" editors ed@example.org
: > empty.mbox
"$PROGRAM" import empty.mbox | grep -q '^0 placed'
