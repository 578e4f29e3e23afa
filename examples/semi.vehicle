# A tractor unit and a tank semi-trailer, 14.3 m in all. Lengths are in metres, angles in degrees.
truck: wheelbase 3.8 front 1.4 rear 0.9 width 2.5 lock 40
trailer: wheelbase 7.2 front 1.2 rear 2.4 width 2.55 hitch -0.5 fold 80
hose: length 6 back 10.5 left 0
