# A gateway that was built for smaller tankers, with the dairy just inside it.
start: -14,-3 bearing 90
collect: 4,19

edge far verge: -36,0 -36,-7 20,-7 20,0
edge east hedge: 20,0 5,0 3.5,4
edge yard: 3.5,4 9,6 9,38 -6,38 -6,6 -3.5,4
edge west hedge: -3.5,4 -7,0 -36,0

post west gatepost: -1.9,4 radius 0.15
post east gatepost: 1.9,4 radius 0.15
fence west rail: -3.5,4 -1.9,4
fence east rail: 3.5,4 1.9,4
building dairy: 4,15 9,15 9,25 4,25
