# Prints a race over 3,000 km of rolling road, for the car in example/car.txt. Segments are from
# `shortest` to `longest` km, the forecast has a line every `minutes`, and `min_speed` is in km/h.
# Each `seed` has its own hills and weather.
#
# These may be left out: the `charge` in Wh, the `deadline`, how many times as `steep` the road is,
# the digits of the `dull` days, which get only this `percent` of their sun, and how many `days` the
# forecast has. After the eighth, the same kinds of day come around again.
# It needs random.awk.
function clock(day, minute) { return sprintf("%d/%02d:%02d", day, minute / 60, minute % 60) }

BEGIN {
  state = 1234567 * (seed + 1) % 2147483647
  if (charge == "") charge = 3000
  if (deadline == "") deadline = "8/17:00"
  if (steep == "") steep = 1
  if (days == "") days = 8
  print "start 08:00\ndeadline " deadline "\nhours 08:00 17:00"
  print "charge " charge "\nmin_speed " min_speed
  hills = between(0.8, 2.5)
  bumps = between(0, 1)
  phase = between(0, 1000)
  overcast = between(0.1, 0.7)
  flicker = between(0, 0.4)
  for (day = 1; day <= 8; day++) clearness[day] = 1 - between(0, overcast)

  split("60 80 100 110 110 130 130 130", limits)
  next_stop = 300000
  for (at = 0; at < 3000000; at += meters) {
    if (at >= next_stop) {
      print "stop 30 Control " ++stops
      next_stop += between(280000, 320000)
    }

    if (at >= next_limit) {
      limit = limits[int(between(1, 9))]
      next_limit = at + between(1000, 30000)
    }

    meters = int(1000 * between(shortest, longest))
    if (meters > 3000000 - at) meters = 3000000 - at
    km = phase + at / 1000
    grade = steep * (hills * sin(km / 7) * sin(km / 53) + between(-bumps, bumps))
    printf "road %.3f %.2f %d\n", meters / 1000, grade / (1 + meters / 50000), limit
  }

  for (day = 1; day <= days; day++) {
    like = (day - 1) % 8 + 1
    for (minute = 360; minute < 1140; minute += minutes) {
      arc = 1000 * sin(3.14159 * (minute + minutes / 2 - 360) / 780)
      cloud = clearness[like] * (0.85 + 0.15 * sin(day * 2 + minute / 47)) * (1 - between(0, flicker))
      sun = int(arc * cloud)
      if (index(dull, like)) sun = sun * percent / 100
      printf "sun %s %s %d\n", clock(day, minute), clock(day, minute + minutes), sun
    }
  }
}
