#!/bin/sh
# Regrades a student of the demo course with the built program.
set -e
demo=$(dirname "$0")/../demo

COURSE_SECRET='test secret' "$PROGRAM" regrade "$demo/roster.csv" "$demo/week-3.json" ann > out
grep -q '"p_value": "[0-9]*/10000"' out
