#!/bin/sh
# Has the built program, $PROGRAM, try every codeword against every jam of any size. That takes
# seconds with AVX-512, but can take minutes without it, so the gate doesn't run it.
#
# An even jam fools a tower if it's within two shutters of a codeword other than 0, so those counts
# follow from the code's weights. For 6 crows it's 759 * 28 jams, for 8 it's 759 * (1 + 8 * 16), for
# 10 it's 759 * 120 + 2,576 * 66, and for 12 it's 2,576 * (1 + 12 * 12).
set -eu

expected=$(cat <<END
crows          cases     read right     unreadable         fooled
    0          4,096          4,096              0              0
    1         98,304         98,304              0              0
    2      1,130,496      1,130,496              0              0
    3      8,290,304      8,290,304              0              0
    4     43,524,096              0     43,524,096              0
    5    174,096,384              0              0    174,096,384
    6    551,305,216              0    464,257,024     87,048,192
    7  1,417,641,984              0              0  1,417,641,984
    8  3,012,489,216              0  2,611,445,760    401,043,456
    9  5,355,536,384              0              0  5,355,536,384
   10  8,033,304,576              0  6,963,855,360  1,069,449,216
   11 10,224,205,824              0              0 10,224,205,824
   12 11,076,222,976              0  9,546,285,056  1,529,937,920
   13 10,224,205,824              0              0 10,224,205,824
   14  8,033,304,576              0  6,963,855,360  1,069,449,216
   15  5,355,536,384              0              0  5,355,536,384
   16  3,012,489,216              0  2,611,445,760    401,043,456
   17  1,417,641,984              0              0  1,417,641,984
   18    551,305,216              0    464,257,024     87,048,192
   19    174,096,384              0              0    174,096,384
   20     43,524,096              0     43,524,096              0
   21      8,290,304              0              0      8,290,304
   22      1,130,496              0              0      1,130,496
   23         98,304              0              0         98,304
   24          4,096              0              0          4,096
The towers kept their promise in all 53,047,296 cases of up to four crows.
Nothing is promised for the other 68,666,429,440.
END
)
[ "$("$PROGRAM" check --crows 24)" = "$expected" ] || { echo "the counts differ"; exit 1; }
