finger_force 600

prize ball
  grams 60
  friction 50
  at 300 100
  ball 80 80 80

prize brick
  grams 400
  friction 40
  at 400 300
  box 80 60 60
