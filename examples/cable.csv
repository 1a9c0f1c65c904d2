length,71110
position,St Thomas,18.3420,-64.9780,beach manhole
segment,5894,5920,double armor
position,AC1,18.2900,-64.9900,alter course
segment,12889,13020,single armor
position,AC2,18.1800,-64.9500,shelf edge
segment,25654,26680,lightweight
position,J1,17.9500,-64.9200,factory joint
segment,18845,19790,lightweight
position,AC3,17.7800,-64.9300,alter course
segment,5590,5700,double armor
position,St Croix,17.7450,-64.8920,beach manhole
