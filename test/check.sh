#!/bin/sh
# Has the built program, $PROGRAM, try every codeword against every jam of up to five shutters.
set -eu

# The spec asks for the jams of up to three shutters in seconds.
start=$(date +%s)
"$PROGRAM" check > out
[ $(($(date +%s) - start)) -le 10 ] || { echo "the check took over 10 seconds"; exit 1; }
grep -qF 'in all 9,523,200 cases' out

"$PROGRAM" check --crows 5 > out
diff - out <<END
crows          cases     read right     unreadable         fooled
    0          4,096          4,096              0              0
    1         98,304         98,304              0              0
    2      1,130,496      1,130,496              0              0
    3      8,290,304      8,290,304              0              0
    4     43,524,096              0     43,524,096              0
    5    174,096,384              0              0    174,096,384
The towers kept their promise in all 227,143,680 cases.
END
