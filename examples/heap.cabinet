# A full cabinet, heaped at random with 80 prizes. The program's speed is measured on this one.
width 900
depth 800
height 1000

prize box1
  grams 151
  friction 87
  at 326 200
  box 120 150 40

prize bear2
  grams 149
  friction 33
  at 264 146
  ball 80 70 80
  ball 60 60 60 at 0 0 65
  ball 25 15 25 at -25 0 105
  ball 30 50 30 at -30 -25 0
  ball 25 15 25 at 25 0 105
  ball 30 50 30 at 30 -25 0

prize bear3
  grams 139
  friction 64
  at 672 52
  ball 80 70 80
  ball 60 60 60 at 0 0 65
  ball 25 15 25 at -25 0 105
  ball 30 50 30 at -30 -25 0
  ball 25 15 25 at 25 0 105
  ball 30 50 30 at 30 -25 0

prize duck4
  grams 32
  friction 32
  at 149 355
  layer 10 10
    ..ooo...
    .ooooo..
    ..ooo...
  layer 10 40
    .ooooo..
    ooooooo.
    oooooooo
    ooooooo.
    .ooooo..
  layer 10 40
    .ooo....
    oooo....
    .ooo....

prize ball5
  grams 122
  friction 57
  at 624 79
  ball 130 130 130

prize bear6
  grams 137
  friction 93
  at 575 259
  ball 50 45 50
  ball 40 40 40 at 0 0 40
  ball 15 10 15 at -15 0 65
  ball 20 30 20 at -20 -15 0
  ball 15 10 15 at 15 0 65
  ball 20 30 20 at 20 -15 0

prize bone7
  grams 81
  friction 88
  at 298 718
  box 75 20 20 at 0 0 5
  ball 40 40 40 at -40 0 0
  ball 40 40 40 at 40 0 0

prize can8
  grams 50
  friction 53
  at 877 589
  can 30 30 125

prize duck9
  grams 153
  friction 84
  at 825 382
  layer 15 10
    ..ooo...
    .ooooo..
    ..ooo...
  layer 15 20
    .ooooo..
    ooooooo.
    oooooooo
    ooooooo.
    .ooooo..
  layer 15 20
    .ooo....
    oooo....
    .ooo....

prize bone10
  grams 152
  friction 94
  at 352 626
  box 75 20 20 at 0 0 5
  ball 40 40 40 at -40 0 0
  ball 40 40 40 at 40 0 0

prize bear11
  grams 128
  friction 83
  at 526 280
  ball 50 45 50
  ball 40 40 40 at 0 0 40
  ball 15 10 15 at -15 0 65
  ball 20 30 20 at -20 -15 0
  ball 15 10 15 at 15 0 65
  ball 20 30 20 at 20 -15 0

prize duck12
  grams 120
  friction 41
  at 606 749
  layer 10 10
    ..ooo...
    .ooooo..
    ..ooo...
  layer 10 30
    .ooooo..
    ooooooo.
    oooooooo
    ooooooo.
    .ooooo..
  layer 10 30
    .ooo....
    oooo....
    .ooo....

prize bone13
  grams 32
  friction 90
  at 571 775
  box 90 20 20 at 0 0 5
  ball 40 40 40 at -45 0 0
  ball 40 40 40 at 45 0 0

prize ball14
  grams 125
  friction 51
  at 762 671
  ball 75 75 75

prize box15
  grams 84
  friction 81
  at 264 589
  box 110 65 30

prize bone16
  grams 93
  friction 30
  at 433 500
  box 85 20 20 at 0 0 5
  ball 50 50 50 at -40 0 0
  ball 50 50 50 at 40 0 0

prize bear17
  grams 77
  friction 84
  at 189 586
  ball 90 80 90
  ball 70 70 70 at 0 0 70
  ball 25 20 25 at -25 0 115
  ball 35 55 35 at -35 -25 0
  ball 25 20 25 at 25 0 115
  ball 35 55 35 at 35 -25 0

prize ball18
  grams 76
  friction 94
  at 430 640
  ball 105 105 105

prize bear19
  grams 113
  friction 30
  at 422 476
  ball 85 75 85
  ball 65 65 65 at 0 0 70
  ball 25 15 25 at -25 0 110
  ball 35 50 35 at -35 -25 0
  ball 25 15 25 at 25 0 110
  ball 35 50 35 at 35 -25 0

prize bone20
  grams 142
  friction 33
  at 707 369
  box 100 20 20 at 0 0 5
  ball 50 50 50 at -50 0 0
  ball 50 50 50 at 50 0 0

prize box21
  grams 48
  friction 62
  at 668 217
  box 130 55 115

prize ball22
  grams 88
  friction 64
  at 69 342
  ball 100 100 100

prize ball23
  grams 99
  friction 38
  at 256 419
  ball 125 125 125

prize box24
  grams 94
  friction 67
  at 204 712
  box 55 70 110

prize bear25
  grams 54
  friction 33
  at 558 530
  ball 75 70 75
  ball 55 55 55 at 0 0 60
  ball 20 15 20 at -20 0 100
  ball 30 45 30 at -30 -20 0
  ball 20 15 20 at 20 0 100
  ball 30 45 30 at 30 -20 0

prize can26
  grams 91
  friction 43
  at 466 227
  can 60 60 110

prize can27
  grams 135
  friction 32
  at 261 667
  can 85 85 140

prize bear28
  grams 81
  friction 87
  at 751 491
  ball 90 80 90
  ball 70 70 70 at 0 0 70
  ball 25 20 25 at -25 0 115
  ball 35 55 35 at -35 -25 0
  ball 25 20 25 at 25 0 115
  ball 35 55 35 at 35 -25 0

prize box29
  grams 107
  friction 84
  at 464 659
  box 110 130 30

prize ball30
  grams 79
  friction 36
  at 382 205
  ball 145 145 145

prize can31
  grams 65
  friction 83
  at 339 327
  can 35 35 70

prize bone32
  grams 34
  friction 57
  at 70 596
  box 80 20 20 at 0 0 5
  ball 35 35 35 at -40 0 0
  ball 35 35 35 at 40 0 0

prize bone33
  grams 155
  friction 34
  at 790 659
  box 95 20 20 at 0 0 5
  ball 35 35 35 at -50 0 0
  ball 35 35 35 at 50 0 0

prize bear34
  grams 77
  friction 85
  at 397 141
  ball 65 60 65
  ball 50 50 50 at 0 0 50
  ball 20 15 20 at -20 0 85
  ball 25 40 25 at -25 -20 0
  ball 20 15 20 at 20 0 85
  ball 25 40 25 at 25 -20 0

prize bone35
  grams 124
  friction 67
  at 171 708
  box 75 20 20 at 0 0 5
  ball 45 45 45 at -40 0 0
  ball 45 45 45 at 40 0 0

prize bone36
  grams 127
  friction 66
  at 400 646
  box 95 20 20 at 0 0 5
  ball 30 30 30 at -50 0 0
  ball 30 30 30 at 50 0 0

prize ball37
  grams 59
  friction 73
  at 237 367
  ball 55 55 55

prize bear38
  grams 49
  friction 78
  at 314 730
  ball 65 60 65
  ball 50 50 50 at 0 0 50
  ball 20 15 20 at -20 0 85
  ball 25 40 25 at -25 -20 0
  ball 20 15 20 at 20 0 85
  ball 25 40 25 at 25 -20 0

prize bone39
  grams 85
  friction 38
  at 568 575
  box 85 20 20 at 0 0 5
  ball 50 50 50 at -40 0 0
  ball 50 50 50 at 40 0 0

prize box40
  grams 154
  friction 62
  at 402 649
  box 115 60 70

prize can41
  grams 85
  friction 92
  at 148 330
  can 55 55 110

prize box42
  grams 35
  friction 82
  at 171 390
  box 120 115 150

prize can43
  grams 44
  friction 58
  at 822 409
  can 35 35 150

prize bone44
  grams 54
  friction 88
  at 430 327
  box 65 20 20 at 0 0 5
  ball 40 40 40 at -30 0 0
  ball 40 40 40 at 30 0 0

prize can45
  grams 28
  friction 31
  at 869 324
  can 35 35 65

prize bear46
  grams 65
  friction 43
  at 739 284
  ball 60 55 60
  ball 45 45 45 at 0 0 50
  ball 20 10 20 at -20 0 80
  ball 25 35 25 at -25 -20 0
  ball 20 10 20 at 20 0 80
  ball 25 35 25 at 25 -20 0

prize bear47
  grams 89
  friction 91
  at 605 351
  ball 80 70 80
  ball 60 60 60 at 0 0 65
  ball 25 15 25 at -25 0 105
  ball 30 50 30 at -30 -25 0
  ball 25 15 25 at 25 0 105
  ball 30 50 30 at 30 -25 0

prize can48
  grams 35
  friction 33
  at 689 347
  can 35 35 90

prize ball49
  grams 106
  friction 87
  at 785 652
  ball 75 75 75

prize ball50
  grams 53
  friction 62
  at 660 511
  ball 80 80 80

prize box51
  grams 116
  friction 63
  at 771 560
  box 125 150 115

prize box52
  grams 117
  friction 40
  at 265 287
  box 115 60 75

prize can53
  grams 111
  friction 59
  at 114 689
  can 35 35 130

prize bear54
  grams 72
  friction 70
  at 92 377
  ball 70 65 70
  ball 50 50 50 at 0 0 55
  ball 20 15 20 at -20 0 90
  ball 30 40 30 at -30 -20 0
  ball 20 15 20 at 20 0 90
  ball 30 40 30 at 30 -20 0

prize bone55
  grams 48
  friction 61
  at 404 125
  box 80 20 20 at 0 0 5
  ball 35 35 35 at -40 0 0
  ball 35 35 35 at 40 0 0

prize bone56
  grams 27
  friction 67
  at 74 670
  box 65 20 20 at 0 0 5
  ball 30 30 30 at -30 0 0
  ball 30 30 30 at 30 0 0

prize bone57
  grams 69
  friction 52
  at 583 701
  box 85 20 20 at 0 0 5
  ball 30 30 30 at -40 0 0
  ball 30 30 30 at 40 0 0

prize box58
  grams 100
  friction 46
  at 139 571
  box 50 80 75

prize bone59
  grams 135
  friction 50
  at 254 328
  box 100 20 20 at 0 0 5
  ball 35 35 35 at -50 0 0
  ball 35 35 35 at 50 0 0

prize ball60
  grams 89
  friction 38
  at 758 328
  ball 140 140 140

prize duck61
  grams 137
  friction 88
  at 627 298
  layer 15 10
    ..ooo...
    .ooooo..
    ..ooo...
  layer 15 35
    .ooooo..
    ooooooo.
    oooooooo
    ooooooo.
    .ooooo..
  layer 15 35
    .ooo....
    oooo....
    .ooo....

prize can62
  grams 131
  friction 32
  at 849 698
  can 65 65 60

prize ball63
  grams 60
  friction 46
  at 438 668
  ball 140 140 140

prize box64
  grams 69
  friction 41
  at 617 450
  box 70 70 90

prize box65
  grams 153
  friction 86
  at 598 344
  box 105 30 55

prize duck66
  grams 147
  friction 58
  at 365 536
  layer 10 10
    ..ooo...
    .ooooo..
    ..ooo...
  layer 10 25
    .ooooo..
    ooooooo.
    oooooooo
    ooooooo.
    .ooooo..
  layer 10 25
    .ooo....
    oooo....
    .ooo....

prize duck67
  grams 95
  friction 58
  at 638 667
  layer 15 10
    ..ooo...
    .ooooo..
    ..ooo...
  layer 15 30
    .ooooo..
    ooooooo.
    oooooooo
    ooooooo.
    .ooooo..
  layer 15 30
    .ooo....
    oooo....
    .ooo....

prize ball68
  grams 119
  friction 50
  at 806 548
  ball 40 40 40

prize bone69
  grams 101
  friction 77
  at 367 734
  box 75 20 20 at 0 0 5
  ball 40 40 40 at -40 0 0
  ball 40 40 40 at 40 0 0

prize box70
  grams 46
  friction 45
  at 550 683
  box 140 140 145

prize bone71
  grams 64
  friction 62
  at 466 210
  box 100 20 20 at 0 0 5
  ball 50 50 50 at -50 0 0
  ball 50 50 50 at 50 0 0

prize bear72
  grams 151
  friction 80
  at 625 93
  ball 65 60 65
  ball 50 50 50 at 0 0 50
  ball 20 15 20 at -20 0 85
  ball 25 40 25 at -25 -20 0
  ball 20 15 20 at 20 0 85
  ball 25 40 25 at 25 -20 0

prize bone73
  grams 50
  friction 64
  at 152 291
  box 60 20 20 at 0 0 5
  ball 50 50 50 at -30 0 0
  ball 50 50 50 at 30 0 0

prize duck74
  grams 45
  friction 86
  at 839 661
  layer 10 10
    ..ooo...
    .ooooo..
    ..ooo...
  layer 10 25
    .ooooo..
    ooooooo.
    oooooooo
    ooooooo.
    .ooooo..
  layer 10 25
    .ooo....
    oooo....
    .ooo....

prize bear75
  grams 79
  friction 45
  at 679 536
  ball 60 55 60
  ball 45 45 45 at 0 0 50
  ball 20 10 20 at -20 0 80
  ball 25 35 25 at -25 -20 0
  ball 20 10 20 at 20 0 80
  ball 25 35 25 at 25 -20 0

prize duck76
  grams 26
  friction 54
  at 319 429
  layer 15 10
    ..ooo...
    .ooooo..
    ..ooo...
  layer 15 30
    .ooooo..
    ooooooo.
    oooooooo
    ooooooo.
    .ooooo..
  layer 15 30
    .ooo....
    oooo....
    .ooo....

prize duck77
  grams 97
  friction 48
  at 256 207
  layer 10 10
    ..ooo...
    .ooooo..
    ..ooo...
  layer 10 30
    .ooooo..
    ooooooo.
    oooooooo
    ooooooo.
    .ooooo..
  layer 10 30
    .ooo....
    oooo....
    .ooo....

prize bone78
  grams 89
  friction 87
  at 380 624
  box 75 20 20 at 0 0 5
  ball 40 40 40 at -40 0 0
  ball 40 40 40 at 40 0 0

prize ball79
  grams 100
  friction 47
  at 609 40
  ball 45 45 45

prize can80
  grams 160
  friction 71
  at 728 400
  can 60 60 140
