// These tests run the real main on a simulated machine.
import server/scenarios { CommandResult, run_command }
import ./samples { big_car_text, car_text, card_text, race_text }

// The machine starts with the samples' files.
fn with_tool(scene: fn()) {
  files = [("car", car_text), ("big_car", big_car_text), ("race", race_text), ("card", card_text)]
  scenarios.run(main, autostart: false, files: files.map(x => (x.0, x.1.bytes)), scene)
}

// Saves this as the race, and plans it for the car with the big battery.
fn plan_text(race: Str) -> CommandResult {
  scenarios.write_file("race", race)
  run_command("plan big_car race")
}

// Replays this card for that car, and for the race that was saved last.
fn replay_text(card: Str) -> CommandResult {
  scenarios.write_file("card", card)
  run_command("replay card big_car race")
}

fn refusal(exit_code: Int, message: Str) -> CommandResult {
  CommandResult { exit_code, stderr: "solarplan: {message}\n" }
}

test "a race is planned" with scenarios {
  with_tool(() => {
    expect run_command("plan car race") == CommandResult { stdout: card_text }
    expect run_command("plan --threads 1 car race") == CommandResult { stdout: card_text }
    scenarios.write_file("race", race_text.replace("2/09:00", "17:00"))
    expect run_command("plan car race")
      == refusal(1, "there's no plan: even at the speed limits, the finish is after the deadline")
  })
}

fn is_leg(line: Str) -> Bool { line.starts_with("road") or line.starts_with("stop") }

test "a road whose lines end with CR alone is planned to its end" with scenarios {
  with_tool(() => {
    lines = race_text.lines()
    scenarios.write_file("race", lines.filter(line => not is_leg(line)).join("\n"))
    scenarios.write_file("road", lines.filter(is_leg).join("\r"))
    expect run_command("plan car race road") == CommandResult { stdout: card_text }
  })
}

test "the next morning's plan begins where the car is parked" with scenarios {
  with_tool(() => {
    scenarios.write_file("race", race_text.replace("16:58", "2/07:59\nstart_km 1.334"))
    expect run_command("plan car race").stdout == """
      leg       km  limit  km/h  seconds        time    Wh  joules  note
      start  1.334      -     -        -  2/07:59:00  40.5  145800
      drive  1.800     60  59.9       28  2/08:00:28  45.2  162732  the descent; parked at km 1.334 until 2/08:00:00
      # Finish at 2/08:00:28 with 45.2 Wh.

      """
  })
}

const dusk_text = """
  start 16:56
  hours 08:00 17:00
  charge 312
  min_speed 30
  tick 2
  road 1 0.5 110
  road 0.8 -1 80
  stop 1 Control
  road 1.2 1 110
  road 0.6 0 60
  sun 16:00 17:00 120
  sun 2/08:00 2/09:00 400
  """

const dusk_card = """
  leg       km  limit  km/h  seconds        time     Wh   joules  note
  start  0.000      -     -        -  1/16:56:00  312.0  1123200
  drive  1.000    110  41.8       86  1/16:57:26  304.7  1096970
  drive  1.800     80  49.6       58  1/16:58:24  306.3  1102886
  stop   1.800      -     -       60  1/16:59:24  307.9  1108586  Control
  drive  3.000    110  41.5      104  2/08:01:08  300.0  1080182  parked at km 2.216 until 2/08:00:00
  drive  3.600     60  49.0       44  2/08:01:52  300.3  1081370
  # Finish at 2/08:01:52 with 300.3 Wh.

  """

test "a nearly empty battery at dusk meets a deadline to the second" with scenarios {
  with_tool(() => {
    expect plan_text("deadline 2/09:00\n{dusk_text}") == CommandResult { stdout: dusk_card }
    scenarios.write_file("race", "deadline 2/08:01:52\n{dusk_text}")
    expect run_command("plan --threads 1 big_car race") == CommandResult { stdout: dusk_card }
    message = "every way to finish by the deadline takes the battery below the reserve"
    expect plan_text("deadline 2/08:01:51\n{dusk_text}") == refusal(1, "there's no plan: {message}")
  })
}

const wells_text = """
  hours 08:00 17:00
  min_speed 40
  road 5 0 110
  stop 30 Wells control stop
  road 1.5 0.5 110
  road 1 -1 80
  stop 5 Weighbridge
  road 1.2 0 60 the finish
  start 2/08:00
  deadline 2/08:45
  charge 900
  sun 2/08:00 2/09:00 300
  """

test "the card has only the rest of a stop that's partly served, and replays" with scenarios {
  with_tool(() => {
    expected = """
      leg       km  limit   km/h  seconds        time     Wh   joules  note
      start  5.000      -      -        -  2/08:00:00  900.0  3240000
      stop   5.000      -      -      480  2/08:08:00  935.7  3368640  Wells control stop
      drive  6.500    110  108.0       50  2/08:08:50  905.0  3258040
      drive  7.500     80   80.0       45  2/08:09:35  903.2  3251785
      stop   7.500      -      -      300  2/08:14:35  925.6  3332185  Weighbridge
      drive  8.700     60   60.0       72  2/08:15:47  920.8  3314905  the finish
      # Finish at 2/08:15:47 with 920.8 Wh.

      """
    expect plan_text("{wells_text}\nstart_km 5\nserved 22") == CommandResult { stdout: expected }
    expect replay_text(expected)
      == CommandResult { stdout: "The card replays exactly. Finish at 2/08:15:47 with 920.8 Wh.\n" }
    scenarios.write_file("race", "{wells_text}\nstart_km 5\nserved 21.9")
    expect run_command("replay card big_car race")
      == refusal(1, "the card doesn't replay: line 3: the stop is too short")
  })
}

test "a stop that's fully served keeps its line, and the next is served in full" with scenarios {
  with_tool(() => {
    expect plan_text("{wells_text}\nstart_km 5\nserved 45").stdout == """
      leg       km  limit   km/h  seconds        time     Wh   joules  note
      start  5.000      -      -        -  2/08:00:00  900.0  3240000
      stop   5.000      -      -        0  2/08:00:00  900.0  3240000  Wells control stop
      drive  6.500    110  108.0       50  2/08:00:50  869.2  3129400
      drive  7.500     80   80.0       45  2/08:01:35  867.5  3123145
      stop   7.500      -      -      300  2/08:06:35  889.8  3203545  Weighbridge
      drive  8.700     60   60.0       72  2/08:07:47  885.0  3186265  the finish
      # Finish at 2/08:07:47 with 885.0 Wh.

      """
  })
}

test "served is taken off two stops in order, and then the rest is rounded up" with scenarios {
  with_tool(() => {
    two_stops = wells_text.replace("road 1.5", "stop 10 Driver change\nroad 1.5")
    expect plan_text("{two_stops}\nstart_km 5\nserved 33.3\ntick 10").stdout == """
      leg       km  limit   km/h  seconds        time     Wh   joules  note
      start  5.000      -      -        -  2/08:00:00  900.0  3240000
      stop   5.000      -      -        0  2/08:00:00  900.0  3240000  Wells control stop
      stop   5.000      -      -      410  2/08:06:50  930.5  3349880  Driver change
      drive  6.500    110  108.0       50  2/08:07:40  899.8  3239280
      drive  7.500     80   72.0       50  2/08:08:30  900.0  3240280
      stop   7.500      -      -      300  2/08:13:30  922.4  3320680  Weighbridge
      drive  8.700     60   54.0       80  2/08:14:50  919.3  3309560  the finish
      # Finish at 2/08:14:50 with 919.3 Wh.

      """
  })
}

test "a meter past the stop, only served 0 is accepted" with scenarios {
  with_tool(() => {
    expect plan_text("{wells_text}\nstart_km 5.001\nserved 22")
      == refusal(2, "served is above zero, but there's no stop where the plan starts")
    expect plan_text("{wells_text}\nstart_km 5.001\nserved 0").stdout == """
      leg       km  limit   km/h  seconds        time     Wh   joules  note
      start  5.001      -      -        -  2/08:00:00  900.0  3240000
      drive  6.500    110  107.9       50  2/08:00:50  869.3  3129600
      drive  7.500     80   80.0       45  2/08:01:35  867.5  3123345
      stop   7.500      -      -      300  2/08:06:35  889.9  3203745  Weighbridge
      drive  8.700     60   60.0       72  2/08:07:47  885.1  3186465  the finish
      # Finish at 2/08:07:47 with 885.1 Wh.

      """
  })
}

test "with a place to wait after every segment, the car waits at the first" with scenarios {
  with_tool(() => {
    text = """
      min_speed 40
      road 0.2 0 110
      stop 0
      road 0.3 1 110
      stop 0
      road 0.1 -1 110
      stop 0
      road 0.25 2 110
      stop 0
      road 0.15 0 110
      stop 0
      road 0.3 0.5 110
      stop 0
      start 23:57
      deadline 2/00:30
      charge 304
      sun 2/00:01 2/00:04 100
      sun 2/00:04 2/00:30 400
      """
    expect plan_text(text).stdout == """
      leg       km  limit  km/h  seconds        time     Wh   joules  note
      start  0.000      -     -        -  1/23:57:00  304.0  1094400
      drive  0.200    110  40.0       18  1/23:57:18  302.7  1089882
      stop   0.200      -     -      380  2/00:03:38  304.8  1097450
      drive  0.500    110  40.0       27  2/00:04:05  301.9  1086983
      stop   0.500      -     -        0  2/00:04:05  301.9  1086983
      drive  0.600    110  40.0        9  2/00:04:14  302.9  1090547
      stop   0.600      -     -        0  2/00:04:14  302.9  1090547
      drive  0.850    110  40.9       22  2/00:04:36  300.1  1080361
      stop   0.850      -     -        0  2/00:04:36  300.1  1080361
      drive  1.000    110  41.5       13  2/00:04:49  300.5  1081895
      stop   1.000      -     -        0  2/00:04:49  300.5  1081895
      drive  1.300    110  43.2       25  2/00:05:14  300.1  1080520
      stop   1.300      -     -        0  2/00:05:14  300.1  1080520
      # Finish at 2/00:05:14 with 300.1 Wh.

      """
  })
}

const compass_text = """
  min_speed 40
  heading 180
  road 1.5 0 110 into the wind
  heading 240
  road 1.2 0.4 110
  stop 1 Wells control stop
  heading 90
  road 1 0 110
  heading 0
  road 1.4 0 110 with the wind
  heading 135
  road 0.9 -0.3 110 the finish
  start 08:00
  deadline 08:07
  charge 322
  sun 08:00 09:00 600
  wind 0 50 20 180
  """

const compass_card = """
  leg       km  limit  km/h  seconds        time     Wh   joules   wind  note
  start  0.000      -     -        -  1/08:00:00  322.0  1159200      -
  drive  1.500    110  70.1       77  1/08:01:17  312.0  1123241   20.0  into the wind
  drive  2.700    110  73.2       59  1/08:02:16  302.1  1087605   10.0
  stop   2.700      -     -       60  1/08:03:16  311.3  1120965      -  Wells control stop
  drive  3.700    110  76.5       47  1/08:04:03  307.1  1105596    0.0
  drive  5.100    110  84.0       60  1/08:05:03  303.5  1092936  -20.0  with the wind
  drive  6.000    110  72.0       45  1/08:05:48  300.1  1080696   14.2  the finish
  # Finish at 1/08:05:48 with 300.1 Wh.

  """

test "the card has each segment's headwind, and replay checks it" with scenarios {
  with_tool(() => {
    expect plan_text(compass_text) == CommandResult { stdout: compass_card }
    expect replay_text(compass_card)
      == CommandResult { stdout: "The card replays exactly. Finish at 1/08:05:48 with 300.1 Wh.\n" }
    line = "drive 6.000 110 72.0 45 1/08:05:48 300.1 1080696 14.2 the finish"
    expect replay_text(compass_card.replace("14.2", "14.1"))
      == refusal(1, "the card doesn't replay: line 8: the replay gives: {line}")
  })
}

test "a segment takes the greatest headwind on the part that's still ahead" with scenarios {
  with_tool(() => {
    text = """
      min_speed 40
      heading 360
      road 2 0 100
      road 1 0 100 two headwinds
      road 1 0 100 two tailwinds
      road 1 0 100 partly calm
      road 1 0 100 calm
      road 1 0 100 the finish
      start 2/08:00
      deadline 2/08:06
      charge 900
      start_km 1.2
      sun 2/08:00 2/09:00 300
      wind 0 1.2 60 0
      wind 1.2 2.5 8 0
      wind 2.5 3 14.5 360
      wind 3 3.4 25 180
      wind 3.4 4.999 12 150
      wind 6 6.001 3 10
      wind 6.001 9 30 180
      """
    expected = """
      leg       km  limit   km/h  seconds        time     Wh   joules   wind  note
      start  1.200      -      -        -  2/08:00:00  900.0  3240000      -
      drive  2.000    100   99.3       29  2/08:00:29  886.8  3192527    8.0
      drive  3.000    100  100.0       36  2/08:01:05  868.1  3125351   14.5  two headwinds
      drive  4.000    100  100.0       36  2/08:01:41  856.3  3082871  -10.3  two tailwinds
      drive  5.000    100  100.0       36  2/08:02:17  841.9  3030851    0.0  partly calm
      drive  6.000    100  100.0       36  2/08:02:53  827.4  2978831    0.0  calm
      drive  7.000    100  100.0       36  2/08:03:29  812.1  2923859    3.0  the finish
      # Finish at 2/08:03:29 with 812.1 Wh.

      """
    expect plan_text(text) == CommandResult { stdout: expected }
  })
}

test "a crosswind limit is the limit in every respect" with scenarios {
  with_tool(() => {
    text = """
      min_speed 50
      crosswind 35 45
      crosswind 20 80
      heading 300
      road 1 0 110 exactly 20 across
      heading 301
      road 1 0 110
      road 0.5 0 60 the town
      heading 180
      road 1 0 110 from the right
      heading 0
      road 1 0 110 partly calm
      road 1 0 110 the finish
      start 08:00
      deadline 08:09
      charge 900
      sun 08:00 09:00 500
      wind 0 3.7 40 270
      """
    expected = """
      leg       km  limit   km/h  seconds        time     Wh   joules  wind  note
      start  0.000      -      -        -  1/08:00:00  900.0  3240000     -
      drive  1.000    110  109.0       33  1/08:00:33  872.6  3141495  34.7  exactly 20 across
      drive  2.000     80   80.0       45  1/08:01:18  857.1  3085605  34.3
      drive  2.500     60   60.0       30  1/08:01:48  853.1  3071265  34.3  the town
      drive  3.500     45   45.0       80  1/08:03:08  857.0  3085265   0.0  from the right
      drive  4.500     45   45.0       80  1/08:04:28  860.9  3099265   0.0  partly calm
      drive  5.500    110  109.0       33  1/08:05:01  845.4  3043528   0.0  the finish
      # Finish at 1/08:05:01 with 845.4 Wh.

      """
    expect plan_text(text) == CommandResult { stdout: expected }
    expect replay_text(expected.replace(" 45  1/08:01:18", " 44  1/08:01:17"))
      == refusal(1, "the card doesn't replay: line 4: it breaks the speed limit")
  })
}

test "a tailwind that's faster than the car only takes away its drag" with scenarios {
  with_tool(() => {
    text = """
      min_speed 20
      tick 2
      heading 45
      road 0.5 2 30 slower than the wind
      road 1 1 110
      road 1 0 110 the finish
      start 08:00
      deadline 08:06
      charge 318
      sun 08:00 09:00 500
      wind 0 2.5 45.5 225
      """
    expected = """
      leg       km  limit   km/h  seconds        time     Wh   joules   wind  note
      start  0.000      -      -        -  1/08:00:00  318.0  1144800      -
      drive  0.500     30   30.0       60  1/08:01:00  316.7  1140120  -45.5  slower than the wind
      drive  1.500    110  105.8       34  1/08:01:34  305.3  1099252  -45.5
      drive  2.500    110  105.8       34  1/08:02:08  301.1  1084190  -45.5  the finish
      # Finish at 1/08:02:08 with 301.1 Wh.

      """
    expect plan_text(text) == CommandResult { stdout: expected }
    expect run_command("plan --threads 1 big_car race") == CommandResult { stdout: expected }
  })
}

const short_day = "start 08:00\ndeadline 08:10\ncharge 320\nsun 08:00 09:00 300"

test "a headwind can leave no plan" with scenarios {
  with_tool(() => {
    calm = "min_speed 60\nheading 180\nroad 3 0 110\n{short_day}"
    expect plan_text(calm).exit_code == 0
    message = "every way to finish by the deadline takes the battery below the reserve"
    expect plan_text("{calm}\nwind 0 3 25 180") == refusal(1, "there's no plan: {message}")
  })
}

test "any wind line adds the column, even if the road ahead is calm" with scenarios {
  with_tool(() => {
    scenarios.write_file("race", "heading 0\n{race_text}\nwind {each("0 9 0 0", "5 9 50 0")}")
    expect run_command("plan car race").stdout == """
      leg       km  limit  km/h  seconds        time    Wh  joules  wind  note
      start  0.000      -     -        -  1/16:58:00  40.5  145800     -
      drive  1.000     90  90.0       40  1/16:58:40  31.0  111800   0.0
      stop   1.000      -     -       60  1/16:59:40  33.3  120200     -  Glen Control
      drive  1.800     60  60.0       48  2/08:00:28  39.7  143192   0.0  the descent; parked at km 1.334 until 2/08:00:00
      # Finish at 2/08:00:28 with 39.7 Wh.

      """
  })
}

test "a road with no heading is refused, and so are winds that overlap" with scenarios {
  with_tool(() => {
    expect plan_text(
      "min_speed 40\nroad 1 0 110\nheading 180\nroad 2 0 110\n{short_day}\nwind 1 3 5 180"
    ) == refusal(2, "there's wind, so the first road line needs a heading line before it")
    expect plan_text(
      "min_speed 60\nheading 180\nroad 3 0 110\n{short_day}\nwind 0 2 5 0\nwind 1.999 3 5 0"
    ) == refusal(2, "race:9: the wind begins before the last wind line ends")
  })
}

const bridge_text = """
  min_speed 40
  road 1.5 0 110
  road 1.2 0.4 110 the bridge
  stop 1 Wells control stop
  road 1 0 90
  road 1.4 0 110
  road 0.9 -0.3 110 the finish
  start 08:00
  deadline 08:09
  sun 08:00 09:00 600
  """

test "the card lists the roadworks' limit, and replays" with scenarios {
  with_tool(() => {
    expected = """
      leg       km  limit  km/h  seconds        time     Wh   joules  note
      start  0.000      -     -        -  1/08:00:00  322.0  1159200
      drive  1.500    110  84.3       64  1/08:01:04  312.0  1123360
      drive  2.700     60  60.0       72  1/08:02:16  309.5  1114432  the bridge
      stop   2.700      -     -       60  1/08:03:16  318.8  1147792  Wells control stop
      drive  3.700     90  83.7       43  1/08:03:59  312.3  1124615
      drive  5.100    110  82.6       61  1/08:05:00  303.8  1093871
      drive  6.000    110  83.0       39  1/08:05:39  300.1  1080611  the finish
      # Finish at 1/08:05:39 with 300.1 Wh.

      """
    expect plan_text("{bridge_text}\ncharge 322\nroadworks 1.5 2.7 60")
      == CommandResult { stdout: expected }
    expect replay_text(expected)
      == CommandResult { stdout: "The card replays exactly. Finish at 1/08:05:39 with 300.1 Wh.\n" }
  })
}

test "a card that was planned without the roadworks doesn't replay with them" with scenarios {
  with_tool(() => {
    unaware = """
      leg       km  limit  km/h  seconds        time     Wh   joules  note
      start  0.000      -     -        -  1/08:00:00  322.0  1159200
      drive  1.500    110  79.4       68  1/08:01:08  314.3  1131524
      drive  2.700    110  78.5       55  1/08:02:03  305.0  1098139  the bridge
      stop   2.700      -     -       60  1/08:03:03  314.3  1131499  Wells control stop
      drive  3.700     90  78.2       46  1/08:03:49  309.5  1114295
      drive  5.100    110  78.7       64  1/08:04:53  302.6  1089463
      drive  6.000    110  79.0       41  1/08:05:34  300.0  1080197  the finish
      # Finish at 1/08:05:34 with 300.0 Wh.

      """
    expect plan_text("{bridge_text}\ncharge 322") == CommandResult { stdout: unaware }
    scenarios.write_file("card", unaware)
    scenarios.write_file("works", "roadworks 1.5 2.7 60")
    expect run_command("replay card big_car race works")
      == refusal(1, "the card doesn't replay: line 4: it breaks the speed limit")
  })
}

test "a segment takes the lowest limit of the roadworks that reach it" with scenarios {
  with_tool(() => {
    works = "roadworks 0.2 0.4 50\nroadworks 0.4 1.501 70\nroadworks 5.9 20 60"
    expect plan_text("{bridge_text}\ncharge 322\n{works}").stdout == """
      leg       km  limit   km/h  seconds        time     Wh   joules  note
      start  0.000      -      -        -  1/08:00:00  322.0  1159200
      drive  1.500     50   50.0      108  1/08:01:48  328.2  1181556
      drive  2.700     70   69.6       62  1/08:02:50  322.1  1159732  the bridge
      stop   2.700      -      -       60  1/08:03:50  331.4  1193092  Wells control stop
      drive  3.700     90   90.0       40  1/08:04:30  323.0  1162932
      drive  5.100    110  109.5       46  1/08:05:16  302.3  1088504
      drive  6.000     60   60.0       54  1/08:06:10  305.0  1098062  the finish
      # Finish at 1/08:06:10 with 305.0 Wh.

      """
  })
}

test "roadworks behind the car or beyond the finish don't count" with scenarios {
  with_tool(() => {
    works = "roadworks 1.6 2 30\nroadworks 3.8 3.9 60\nroadworks 6 7 20"
    expect plan_text("{bridge_text}\ncharge 311\nstart_km 2\n{works}").stdout == """
      leg       km  limit  km/h  seconds        time     Wh   joules  note
      start  2.000      -     -        -  1/08:00:00  311.0  1119600
      drive  2.700    110  90.0       28  1/08:00:28  303.1  1091264  the bridge
      stop   2.700      -     -       60  1/08:01:28  312.3  1124624  Wells control stop
      drive  3.700     90  87.8       41  1/08:02:09  304.6  1096908
      drive  5.100     60  60.0       84  1/08:03:33  305.8  1100940
      drive  6.000    110  90.0       36  1/08:04:09  300.2  1080780  the finish
      # Finish at 1/08:04:09 with 300.2 Wh.

      """
  })
}

test "the minimum speed gives way to roadworks, in a crosswind too" with scenarios {
  with_tool(() => {
    text = """
      min_speed 40
      crosswind 15 80
      heading 180
      road 1.5 0 110
      heading 90
      road 0.5 0 110 one lane
      road 1 0 110
      heading 0
      road 1.4 0 110 the finish
      start 08:00
      deadline 08:09
      charge 330
      sun 08:00 09:00 600
      wind 0 50 20 180
      roadworks 1.5 2 25
      """
    expect plan_text(text).stdout == """
      leg       km  limit   km/h  seconds        time     Wh   joules   wind  note
      start  0.000      -      -        -  1/08:00:00  330.0  1188000      -
      drive  1.500    110   91.5       59  1/08:00:59  308.4  1110474   20.0
      drive  2.000     25   25.0       72  1/08:02:11  317.3  1142514    0.0  one lane
      drive  3.000     80   80.0       45  1/08:02:56  312.0  1123434    0.0
      drive  4.400    110  105.0       48  1/08:03:44  300.7  1082730  -20.0  the finish
      # Finish at 1/08:03:44 with 300.7 Wh.

      """
  })
}

test "roadworks that overlap are refused, and so are those of no length" with scenarios {
  with_tool(() => {
    expect plan_text("{bridge_text}\ncharge 322\nroadworks 1 3 60\nroadworks 2.999 4 40")
      == refusal(2, "race:13: the roadworks begin before the last roadworks line ends")
    expect plan_text("{bridge_text}\ncharge 322\nroadworks 3 3 60")
      == refusal(2, "race:12: the roadworks must end after they begin")
  })
}

const morning_text = """
  start 08:00
  deadline 08:09
  charge 322
  sun 08:00 09:00 600
  min_speed 40
  road 1.5 0 110
  road 1.2 0.4 110 the bridge
  """

test "a line that's joined to a name is refused, even behind the car" with scenarios {
  with_tool(() => {
    joined = "road 1 0 90 the finishroadworks 1.5 2.7 60"
    expect plan_text("{morning_text}\nstop 1 Wells control stop\n{joined}")
      == refusal(2, "race:9: the name seems to run into another line: finishroadworks 1.5 2.7")

    behind = "stop 1 Wells control stoproad 0.8 -0.3 70 the ford"
    expected = refusal(2, "race:8: the name seems to run into another line: stoproad 0.8 -0.3")
    expect plan_text("{morning_text}\n{behind}\nroad 1 0 90 the finish\nstart_km 3") == expected
    expect run_command("replay card big_car race") == expected
  })
}

test "a stop that's given in hours is refused, even behind the car" with scenarios {
  with_tool(() => {
    message = "a stop is given in minutes, so its name can't begin with"
    expect plan_text("{morning_text}\nstop 1 hour\nroad 1 0 90 the finish")
      == refusal(2, "race:8: {message} hour")

    expected = refusal(2, "race:8: {message} Hrs")
    road = "{morning_text}\nstop 1.5 Hrs at Wells\nroad 1 0 90 the finish"
    expect plan_text("{road}\n{each("", "start_km 3")}") == expected
    expect run_command("replay card big_car race") == expected
  })
}

test "names that only look like hours or like other lines are on the card" with scenarios {
  with_tool(() => {
    text = """
      min_speed 40
      road 1.5 0 110 Ring road 2
      stop 0.5 Hourglass Inn
      road 1.2 0.4 110 hour 2 of 9
      stop 0.5 min Control stop 2
      road 0.8 0 90 Gate 12 14
      road 1 0 90 past the roadworks
      start 08:00
      deadline 08:09
      charge 322
      sun 08:00 09:00 600
      """
    expect plan_text(text).stdout == """
      leg       km  limit  km/h  seconds        time     Wh   joules  note
      start  0.000      -     -        -  1/08:00:00  322.0  1159200
      drive  1.500    110  81.8       66  1/08:01:06  313.2  1127586  Ring road 2
      stop   1.500      -     -       30  1/08:01:36  317.8  1144266  Hourglass Inn
      drive  2.700    110  83.0       52  1/08:02:28  306.9  1104902  hour 2 of 9
      stop   2.700      -     -       30  1/08:02:58  311.5  1121582  min Control stop 2
      drive  3.500     90  82.2       35  1/08:03:33  306.7  1104292  Gate 12 14
      drive  4.500     90  83.7       43  1/08:04:16  300.3  1081115  past the roadworks
      # Finish at 1/08:04:16 with 300.3 Wh.

      """
  })
}

// With a tick of 1, the road and its stop take 72 seconds. With this one they take 160.
const coarse_text = """
  min_speed 40
  road 0.2 0 110
  road 0.2 0 110
  road 0.2 0 110
  stop 0.5
  road 0.2 0 110
  road 0.2 0 110
  road 0.2 0 110
  charge 400
  tick 20
  """

test "no plan blames the tick, unless the limits would be too slow with tick 1 too" with scenarios {
  with_tool(() => {
    tick = "there's no plan: the tick is too long to meet the deadline, so try a shorter one"
    limits = "there's no plan: even at the speed limits, the finish is after the deadline"
    morning = "{coarse_text}\nstart 08:00\nsun 08:00 09:00 600"
    expect plan_text("{morning}\ndeadline 08:01:12") == refusal(1, tick)
    expect plan_text("{morning}\ndeadline 08:01:11") == refusal(1, limits)

    dusk = "{coarse_text}\nhours 08:00 17:00\nstart 16:59\nsun 16:00 17:00 600"
    expect plan_text("{dusk}\ndeadline 2/08:01:39") == refusal(1, tick)
    expect plan_text("{dusk}\ndeadline 2/08:00:11") == refusal(1, limits)
  })
}

test "a card is replayed" with scenarios {
  with_tool(() => {
    expect run_command("replay card car race")
      == CommandResult { stdout: "The card replays exactly. Finish at 2/08:00:28 with 39.7 Wh.\n" }
    scenarios.write_file("card", card_text.replace(" 48 ", " 47 "))
    expect run_command("replay card car race")
      == refusal(1, "the card doesn't replay: line 5: it breaks the speed limit")
  })
}

test "bad input is refused" with scenarios {
  with_tool(() => {
    expect run_command("replay card car x") == refusal(2, "\"x\": no such file or folder")
    expect run_command("replay card car car") == refusal(2, "car:1: mass is given twice")
    expect run_command("plan --threads 0 car race").exit_code == 2
    expect run_command("replay card").exit_code == 2
  })
}
