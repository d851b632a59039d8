# Copies a race, and puts its roadworks into the road's own limits, as the team used to by hand.
# The roadworks have to come before the road, and there can't be a start_km.
function meters(km) { return int(1000 * km + 0.5) }

BEGIN { first = 1 }

$1 == "roadworks" {
  from[++count] = meters($2)
  to[count] = meters($3)
  limit[count] = $4
  next
}

$1 == "road" {
  while (first <= count && to[first] <= at) first++
  at += meters($2)
  for (i = first; i <= count && from[i] < at; i++) if (limit[i] < $4) $4 = limit[i]
}

{ print }
