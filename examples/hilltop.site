# All three antennas are mounted, and the south one's beam touches a forbidden direction.
antenna north width 60.0 range 50 capacity 4 aimed 0.00
antenna east width 60.0 range 50 capacity 4 aimed 70.00
antenna south width 60.0 range 50 capacity 4 aimed 190.00
forbid 150.00 160.00
customer ash -3 8
customer birch 2 9
customer cedar 9 2
customer elm 8 -1
customer fir 7 -5
customer hazel -6 -7
customer larch -8 -4
