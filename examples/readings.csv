part,axis,feature,measured_mm
p1,X,hole,20
p1,X,bore,50
p1,X,shoulder,65.1
p1,Y,hole,12
p1,Y,bore,12
p2,X,hole,20.04
p2,X,bore,50.01
p2,X,shoulder,65.1
p2,Y,hole,12
p2,Y,bore,12
p3,X,hole,20.09
p3,X,bore,50
p3,X,shoulder,65.1
p3,Y,hole,12
p3,Y,bore,12
p4,X,hole,20.01
p4,X,bore,
p4,X,shoulder,65.1
p4,Y,hole,12
p4,Y,bore,12
