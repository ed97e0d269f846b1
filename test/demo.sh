#!/bin/sh
# Runs the demo with the built program, $PROGRAM, and checks it against times worked out by hand.
set -eu

sh "$(dirname "$0")/../demo/run.sh" "$PROGRAM" cell > out

# A cycle takes 800 + 20 + 500 + 300 + 500 + 20 ms, and its box reaches the gripper after 1,320 ms.
grep 'gripper <- ' cell/trace.txt > taken
diff - taken <<'END'
1.320000 gripper <- lift: box 1
3.460000 gripper <- lift: box 2
5.600000 gripper <- lift: box 3
7.740000 gripper <- lift: box 4
9.880000 gripper <- lift: box 5
END

grep -q '^The run is complete' out
grep -q '^gripper held the others back most' out
"$PROGRAM" trace cell | cmp - cell/trace.txt
