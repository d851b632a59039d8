# Prints a race of 3,000 km over five days, for the car in example/car.txt.
# Set `km` to the length of a segment, and `minutes` to the forecast's interval.
function clock(day, minute) { return sprintf("%d/%02d:%02d", day, minute / 60, minute % 60) }

BEGIN {
  print "start 08:00\ndeadline 7/17:00\nhours 08:00 17:00\ncharge 3000\nmin_speed 30"
  for (i = 0; i * km < 3000; i++) {
    at = i * km
    if (i > 0 && at % 300 == 0) print "stop 30 Control " at / 300
    limit = at % 300 < 2 ? 60 : at < 1700 ? 130 : 110
    printf "road %s %.2f %d\n", km, 1.5 * sin(at / 7) * sin(at / 53) + 0.2 * sin(at / 400), limit
  }

  for (day = 1; day <= 7; day++) {
    for (minute = 360; minute < 1140; minute += minutes) {
      clear = 1000 * sin(3.14159 * (minute + minutes / 2 - 360) / 780)
      cloud = 0.8 + 0.2 * sin(day * 2 + minute / 47)
      printf "sun %s %s %d\n", clock(day, minute), clock(day, minute + minutes), clear * cloud
    }
  }
}
