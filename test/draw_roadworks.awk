# Prints roadworks for a road of 3,000 km. The `seed` picks their lengths, gaps and limits.
# It needs random.awk.
BEGIN {
  state = 3456712 * (seed + 1) % 2147483647
  between(0, 1)
  meters = pick("20 500 20000")
  gap = pick("0 3 30")
  lowest = pick("5 25 40 60")
  for (from = 0; from < 3100000; from = to + int(meters * between(0, gap))) {
    to = from + int(meters * between(0.5, 1.5))
    printf "roadworks %.3f %.3f %d\n", from / 1000, to / 1000, between(lowest, 120)
  }
}
