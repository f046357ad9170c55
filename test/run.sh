#!/bin/sh
# Checks that the built program starts.
set -e
"$PROGRAM" --help | grep -q 'usage'
