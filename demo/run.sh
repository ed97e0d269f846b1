#!/bin/sh
# run.sh INSTEP FOLDER
# Runs a conveyor, a lift and a gripper for ten simulated seconds.
set -eu
instep=$1 folder=$2 demo=$(dirname "$0")

"$instep" new "$folder" --until 10s conveyor lift gripper
"$instep" run "$folder" conveyor --to lift=20ms -- python3 -B "$demo/conveyor.py" &
"$instep" run "$folder" gripper --to lift=300ms -- python3 -B "$demo/gripper.py" &
"$instep" run "$folder" lift --to conveyor=20ms --to gripper=0s -- python3 -B "$demo/lift.py"
wait

head -n 13 "$folder/trace.txt"
printf '...\n\n'
cat "$folder/report.txt"
