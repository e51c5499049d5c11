# A cabinet for a village fair. Settings that aren't given keep their standard values.
width 700
depth 550
finger_force 600

prize ball
  grams 60
  friction 50
  at 320 130
  ball 80 80 80

prize bear
  grams 110
  friction 80
  at 470 300
  ball 80 70 80
  ball 60 55 55 at 0 0 65     # head
  ball 25 15 25 at -25 0 105  # ears
  ball 25 15 25 at 25 0 105
  ball 30 50 30 at -30 -25 0  # legs
  ball 30 50 30 at 30 -25 0

prize soda
  grams 70
  friction 60
  at 290 300
  can 55 55 90

prize duck
  grams 35
  friction 60
  at 130 380
  layer 10 10
    ..ooo...
    .ooooo..
    ..ooo...
  layer 10 30
    .ooooo..
    ooooooo.
    oooooooo
    ooooooo.
    .ooooo..
  layer 10 30
    .ooo....
    oooo....
    .ooo....

prize bone
  grams 70
  friction 50
  at 540 110
  box 110 20 25 at 0 0 10
  ball 40 50 45 at -55 0 0
  ball 40 50 45 at 55 0 0

# It's shiny, smooth and heavy. Can anybody win it?
prize speaker
  grams 320
  friction 30
  at 350 460
  box 80 60 60

# The gantry can't get over this corner.
prize marble
  grams 20
  friction 40
  at 675 525
  ball 40 40 40
