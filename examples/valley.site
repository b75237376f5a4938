# Positions and ranges are in meters.
antenna wide width 120 range 3000 capacity 5
antenna medium width 90 range 4000 capacity 4
antenna narrow width 30 range 9000 capacity 2

forbid 150 170  # the airfield

customer mill -1200 1500
customer chapel -300 2200
customer school 400 1800
customer dairy 1500 1400
customer forge 2500 300
customer orchard 3100 -900
customer hangar 700 -2000
customer quarry -6000 -4500
customer lodge -7200 -3900
customer ferry -2500 -100
customer summit 8000 9000
