# Random numbers for the other awk programs, which each seed `state`. Pass it with -f before them.
# Every awk has its own rand(), and this gives the same numbers in all of them.
function between(low, high) {
  state = state * 16807 % 2147483647
  return low + (high - low) * state / 2147483647
}

# One of the words in `choices`.
function pick(choices, words) { return words[int(between(1, split(choices, words) + 1))] }
