# A gate off a country road, a lane with a bend, and a yard. x runs east and y north, in metres.
start: -18,-3 bearing 90
collect: 47,52

edge far verge: -40,0 -40,-6.5 30,-6.5 30,0
edge east splay: 30,0 6,0 2.6,5
edge lane east side: 2.6,5 2.6,22 4.5,29 9,34 16,36.5 28,36.5
edge yard: 28,36.5 30,33 58,33 58,52 30,52 28,42
edge lane west side: 28,42 14,42 5,39 -0.5,32 -2.6,23 -2.6,5
edge west splay: -2.6,5 -5,1.8 -9,0 -40,0

post west gatepost: -2.3,5.5 radius 0.15
post east gatepost: 2.3,5.5 radius 0.15
post power pole: 29.5,37 radius 0.2
fence calf pen: 50,33 50,39 58,39
building dairy: 39,52 55,52 55,60 39,60
building feed silo: 34,48 37,48 37,51 34,51
