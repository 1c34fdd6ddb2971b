#!/bin/sh
# Runs three loggers through a made-up cell failure, and kills one of them in the middle of it.
# Usage: sh demo.sh PROGRAM NEW_FOLDER
set -eu
moment=$1 bench=$2

"$moment" init "$bench" --before 2s --after 1s
readings() { "$moment" simulate "$1" --interval "$2" --fault-after 3s --duration 8s; }

readings voltage 250ms | "$moment" log "$bench" volts --trigger-on FAULT &
readings temperature 500ms | "$moment" log "$bench" heat --trigger-on FAULT &
readings commands 1s | "$moment" log "$bench" commands &
victim=$!
sleep 4.5
kill -KILL $victim
wait

"$moment" status "$bench"
cat "$bench"/incidents/*/timeline.tsv "$bench"/incidents/*/holes.tsv
