# A lane off the road, and a loop round the dairy. The tanker leaves the way that it came.
start: -30,-3 bearing 90
collect: 24,5

edge lane: -8,0 -50,0 -50,-6 -8,-6
edge yard: -8,-6 5,-21 45,-21 45,15 5,15 -8,0

post north gatepost: -9,-1.2 radius 0.15
post south gatepost: -9,-4.4 radius 0.15
building dairy: 20,-5 28,-5 28,5 20,5

exit west road: -51,-7 -28,-7 -28,1 -51,1
