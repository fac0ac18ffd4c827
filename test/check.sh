#!/bin/sh
# Has the built program, $PROGRAM, try every codeword against every jam of up to six shutters.
set -eu

# The spec asks for the jams of up to three shutters in seconds.
start=$(date +%s)
"$PROGRAM" check > out
[ $(($(date +%s) - start)) -le 10 ] || { echo "the check took over 10 seconds"; exit 1; }
grep -qF 'in all 9,523,200 cases' out

"$PROGRAM" check --crows 4 > out
tail -n 2 out > ending
diff - ending <<END
    4     43,524,096              0     43,524,096              0
The towers kept their promise in all 53,047,296 cases.
END

"$PROGRAM" check --crows 5 > out
tail -n 2 out > ending
diff - ending <<END
The towers kept their promise in all 53,047,296 cases of up to four crows.
Nothing is promised for the other 174,096,384.
END

# Six is the fewest crows for which the outcome depends on where they roost. They fool a tower on
# six of the shutters of any of the 759 codewords that have eight shut, which is 759 * 28 jams.
"$PROGRAM" check --crows 6 > out
diff - out <<END
crows          cases     read right     unreadable         fooled
    0          4,096          4,096              0              0
    1         98,304         98,304              0              0
    2      1,130,496      1,130,496              0              0
    3      8,290,304      8,290,304              0              0
    4     43,524,096              0     43,524,096              0
    5    174,096,384              0              0    174,096,384
    6    551,305,216              0    464,257,024     87,048,192
The towers kept their promise in all 53,047,296 cases of up to four crows.
Nothing is promised for the other 725,401,600.
END
