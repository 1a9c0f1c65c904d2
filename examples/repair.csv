cut,St Thomas,31800,32800
length,4600
position,RJ1,18.0692,-64.9355,initial joint
segment,,2300,spare lightweight
position,RB1,18.0670,-64.9170,crown of the bight
segment,,2300,spare lightweight
position,RJ2,18.0605,-64.9344,final joint
