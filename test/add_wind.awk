# Copies a race of 3,000 km, and gives it a heading for each segment and a wind on nearly all of the
# road. The `seed` picks how the road bends, how the wind blows, and the crosswind limits.
# To pick the wind yourself, set its `strength` in km/h, and its `angle`, which is 0 from ahead.
# It needs random.awk.
function compass(degrees) { return int(degrees + 720) % 360 }

BEGIN {
  state = 2345671 * (seed + 1) % 2147483647
  between(0, 1)
  drawn_strength = pick("5 10 20 20 30 45 70 100")
  drawn_angle = pick("0 0 50 90 130 180 180")
  if (strength == "") strength = drawn_strength
  if (angle == "") angle = drawn_angle
  bends = pick("0 20 60")
  veering = pick("0 30 180")
  gusts = pick("0 0.3 1")
  zone_km = pick("0.5 20 300")
  cautions = pick("0 0 1 2")
}

/^road/ {
  print "heading", compass(180 + bends * sin(km / 9) * sin(km / 130))
  km += $2
}

{ print }

END {
  if (cautions >= 1) print "crosswind 20 80"
  if (cautions >= 2) print "crosswind 35 45"
  for (from = 0; from < 3100; from = to) {
    to = from + int(1000 * zone_km * between(0.5, 1.5)) / 1000
    speed = strength * (1 - between(0, gusts))
    direction = compass(180 + angle + veering * sin(from / 400) * between(0.8, 1))
    if (between(0, 1) > gusts / 10) printf "wind %.3f %.3f %.1f %d\n", from, to, speed, direction
  }
}
