# A gateway that was built for smaller tankers, with the dairy in the yard behind it.
start: -14,-3 bearing 90
collect: 4,30

edge far verge: -36,0 -36,-7 20,-7 20,0
edge east hedge: 20,0 5,0 3.5,4
edge yard: 3.5,4 9,6 9,48 -6,48 -6,6 -3.5,4
edge west hedge: -3.5,4 -7,0 -36,0

post west gatepost: -1.75,4 radius 0.15
post east gatepost: 1.75,4 radius 0.15
fence west rail: -3.5,4 -1.75,4
fence east rail: 3.5,4 1.75,4
building dairy: 4,26 9,26 9,36 4,36
