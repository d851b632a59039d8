hours 08:00 17:00
min_speed 40
crosswind 20 80
crosswind 35 60

#    km  grade%  limit  name
heading 170
road  6    0      60    Harbor Town
road 40    0.2   110
heading 120
road 12    3.5    90    the pass
road 15   -3      80    the descent
heading 180
road 55    0     110
stop 30                 Wells control stop
road 60    0.1   130
heading 250
road 60   -0.1   130
road  4    0      50    Salt Creek
heading 200
road 70    0.3   130
road  8    0      60    the finish
