hours 08:00 17:00
min_speed 40

#    km  grade%  limit  name
road  6    0      60    Harbor Town
road 40    0.2   110
road 12    3.5    90    the pass
road 15   -3      80    the descent
road 55    0     110
stop 30                 Wells control stop
road 60    0.1   130
road 60   -0.1   130
road  4    0      50    Salt Creek
road 70    0.3   130
road  8    0      60    the finish
