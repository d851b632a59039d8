// Races in wind.
import server/scenarios { CommandResult, run_command }
import ../main { plan_text, refusal, replay_text, with_tool }
import ../samples { race_text }

const compass_text = """
  min_speed 40
  heading 180
  road 1.5 0 110 into the wind
  heading 240
  road 1.2 0.4 110
  stop 1 Wells control stop
  heading 90
  road 1 0 110
  heading 0
  road 1.4 0 110 with the wind
  heading 135
  road 0.9 -0.3 110 the finish
  start 08:00
  deadline 08:07
  charge 322
  sun 08:00 09:00 600
  wind 0 50 20 180
  """

const compass_card = """
  leg       km  limit  km/h  seconds        time     Wh   joules   wind  note
  start  0.000      -     -        -  1/08:00:00  322.0  1159200      -
  drive  1.500    110  70.1       77  1/08:01:17  312.0  1123241   20.0  into the wind
  drive  2.700    110  73.2       59  1/08:02:16  302.1  1087605   10.0
  stop   2.700      -     -       60  1/08:03:16  311.3  1120965      -  Wells control stop
  drive  3.700    110  76.5       47  1/08:04:03  307.1  1105596    0.0
  drive  5.100    110  84.0       60  1/08:05:03  303.5  1092936  -20.0  with the wind
  drive  6.000    110  72.0       45  1/08:05:48  300.1  1080696   14.2  the finish
  # Finish at 1/08:05:48 with 300.1 Wh.

  """

test "the card has each segment's headwind, and replay checks it" with scenarios {
  with_tool(() => {
    expect plan_text(compass_text) == CommandResult { stdout: compass_card }
    expect replay_text(compass_card)
      == CommandResult { stdout: "The card replays exactly. Finish at 1/08:05:48 with 300.1 Wh.\n" }
    line = "drive 6.000 110 72.0 45 1/08:05:48 300.1 1080696 14.2 the finish"
    expect replay_text(compass_card.replace("14.2", "14.1"))
      == refusal(1, "the card doesn't replay: line 8: the replay gives: {line}")
  })
}

test "a segment takes the greatest headwind on the part that's still ahead" with scenarios {
  with_tool(() => {
    text = """
      min_speed 40
      heading 360
      road 2 0 100
      road 1 0 100 two headwinds
      road 1 0 100 two tailwinds
      road 1 0 100 partly calm
      road 1 0 100 calm
      road 1 0 100 the finish
      start 2/08:00
      deadline 2/08:06
      charge 900
      start_km 1.2
      sun 2/08:00 2/09:00 300
      wind 0 1.2 60 0
      wind 1.2 2.5 8 0
      wind 2.5 3 14.5 360
      wind 3 3.4 25 180
      wind 3.4 4.999 12 150
      wind 6 6.001 3 10
      wind 6.001 9 30 180
      """
    expected = """
      leg       km  limit   km/h  seconds        time     Wh   joules   wind  note
      start  1.200      -      -        -  2/08:00:00  900.0  3240000      -
      drive  2.000    100   99.3       29  2/08:00:29  886.8  3192527    8.0
      drive  3.000    100  100.0       36  2/08:01:05  868.1  3125351   14.5  two headwinds
      drive  4.000    100  100.0       36  2/08:01:41  856.3  3082871  -10.3  two tailwinds
      drive  5.000    100  100.0       36  2/08:02:17  841.9  3030851    0.0  partly calm
      drive  6.000    100  100.0       36  2/08:02:53  827.4  2978831    0.0  calm
      drive  7.000    100  100.0       36  2/08:03:29  812.1  2923859    3.0  the finish
      # Finish at 2/08:03:29 with 812.1 Wh.

      """
    expect plan_text(text) == CommandResult { stdout: expected }
  })
}

test "a crosswind limit is the limit in every respect" with scenarios {
  with_tool(() => {
    text = """
      min_speed 50
      crosswind 35 45
      crosswind 20 80
      heading 300
      road 1 0 110 exactly 20 across
      heading 301
      road 1 0 110
      road 0.5 0 60 the town
      heading 180
      road 1 0 110 from the right
      heading 0
      road 1 0 110 partly calm
      road 1 0 110 the finish
      start 08:00
      deadline 08:09
      charge 900
      sun 08:00 09:00 500
      wind 0 3.7 40 270
      """
    expected = """
      leg       km  limit   km/h  seconds        time     Wh   joules  wind  note
      start  0.000      -      -        -  1/08:00:00  900.0  3240000     -
      drive  1.000    110  109.0       33  1/08:00:33  872.6  3141495  34.7  exactly 20 across
      drive  2.000     80   80.0       45  1/08:01:18  857.1  3085605  34.3
      drive  2.500     60   60.0       30  1/08:01:48  853.1  3071265  34.3  the town
      drive  3.500     45   45.0       80  1/08:03:08  857.0  3085265   0.0  from the right
      drive  4.500     45   45.0       80  1/08:04:28  860.9  3099265   0.0  partly calm
      drive  5.500    110  109.0       33  1/08:05:01  845.4  3043528   0.0  the finish
      # Finish at 1/08:05:01 with 845.4 Wh.

      """
    expect plan_text(text) == CommandResult { stdout: expected }
    expect replay_text(expected.replace(" 45  1/08:01:18", " 44  1/08:01:17"))
      == refusal(1, "the card doesn't replay: line 4: it breaks the speed limit")
  })
}

test "a tailwind that's faster than the car only takes away its drag" with scenarios {
  with_tool(() => {
    text = """
      min_speed 20
      tick 2
      heading 45
      road 0.5 2 30 slower than the wind
      road 1 1 110
      road 1 0 110 the finish
      start 08:00
      deadline 08:06
      charge 318
      sun 08:00 09:00 500
      wind 0 2.5 45.5 225
      """
    expected = """
      leg       km  limit   km/h  seconds        time     Wh   joules   wind  note
      start  0.000      -      -        -  1/08:00:00  318.0  1144800      -
      drive  0.500     30   30.0       60  1/08:01:00  316.7  1140120  -45.5  slower than the wind
      drive  1.500    110  105.8       34  1/08:01:34  305.3  1099252  -45.5
      drive  2.500    110  105.8       34  1/08:02:08  301.1  1084190  -45.5  the finish
      # Finish at 1/08:02:08 with 301.1 Wh.

      """
    expect plan_text(text) == CommandResult { stdout: expected }
    expect run_command("plan --threads 1 big_car race") == CommandResult { stdout: expected }
  })
}

const short_day = "start 08:00\ndeadline 08:10\ncharge 320\nsun 08:00 09:00 300"

test "a headwind can leave no plan" with scenarios {
  with_tool(() => {
    calm = "min_speed 60\nheading 180\nroad 3 0 110\n{short_day}"
    expect plan_text(calm).exit_code == 0
    message = "every way to finish by the deadline takes the battery below the reserve"
    expect plan_text("{calm}\nwind 0 3 25 180") == refusal(1, "there's no plan: {message}")
  })
}

test "any wind line adds the column, even if the road ahead is calm" with scenarios {
  with_tool(() => {
    scenarios.write_file("race", "heading 0\n{race_text}\nwind {each("0 9 0 0", "5 9 50 0")}")
    expect run_command("plan car race").stdout == """
      leg       km  limit  km/h  seconds        time    Wh  joules  wind  note
      start  0.000      -     -        -  1/16:58:00  40.5  145800     -
      drive  1.000     90  90.0       40  1/16:58:40  31.0  111800   0.0
      stop   1.000      -     -       60  1/16:59:40  33.3  120200     -  Glen Control
      drive  1.800     60  60.0       48  2/08:00:28  39.7  143192   0.0  the descent; parked at km 1.334 until 2/08:00:00
      # Finish at 2/08:00:28 with 39.7 Wh.

      """
  })
}

test "a road with no heading is refused, and so are winds that overlap" with scenarios {
  with_tool(() => {
    expect plan_text(
      "min_speed 40\nroad 1 0 110\nheading 180\nroad 2 0 110\n{short_day}\nwind 1 3 5 180"
    ) == refusal(2, "there's wind, so the first road line needs a heading line before it")
    expect plan_text(
      "min_speed 60\nheading 180\nroad 3 0 110\n{short_day}\nwind 0 2 5 0\nwind 1.999 3 5 0"
    ) == refusal(2, "race:9: the wind begins before the last wind line ends")
  })
}
