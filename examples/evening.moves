# One attempt on each line. Times are in milliseconds.
right:1100 back:150 wait:4000 drop         # lines up on the ball, and waits out the swing
right+back:1000 right:850 drop             # goes for the bear in a hurry
right:1250 back:1800 wait:4000 drop        # a perfect try for the speaker
right:1700 back:1000 wait:4000 drop        # stops short of the bear
right:150 back:1400 wait:2000 drop         # the duck
