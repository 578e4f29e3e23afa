# A rigid tanker that tows a full trailer on a steering dolly, 19.9 m in all.
truck: wheelbase 5.2 front 1.5 rear 2.2 width 2.5 lock 42
hose: length 6 back 2.6 left 1.25
trailer dolly: wheelbase 3.4 front -2.2 rear 1.2 width 2.5 hitch 1.9 fold 60
trailer: wheelbase 6 front 1.3 rear 1.9 width 2.5 hitch 0 fold 75
