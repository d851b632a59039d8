// Stops: the time that's already served, and waiting longer.
import server/scenarios { CommandResult, run_command }
import ../main { plan_text, refusal, replay_text, with_tool }

const wells_text = """
  hours 08:00 17:00
  min_speed 40
  road 5 0 110
  stop 30 Wells control stop
  road 1.5 0.5 110
  road 1 -1 80
  stop 5 Weighbridge
  road 1.2 0 60 the finish
  start 2/08:00
  deadline 2/08:45
  charge 900
  sun 2/08:00 2/09:00 300
  """

test "the card has only the rest of a stop that's partly served, and replays" with scenarios {
  with_tool(() => {
    expected = """
      leg       km  limit   km/h  seconds        time     Wh   joules  note
      start  5.000      -      -        -  2/08:00:00  900.0  3240000
      stop   5.000      -      -      480  2/08:08:00  935.7  3368640  Wells control stop
      drive  6.500    110  108.0       50  2/08:08:50  905.0  3258040
      drive  7.500     80   80.0       45  2/08:09:35  903.2  3251785
      stop   7.500      -      -      300  2/08:14:35  925.6  3332185  Weighbridge
      drive  8.700     60   60.0       72  2/08:15:47  920.8  3314905  the finish
      # Finish at 2/08:15:47 with 920.8 Wh.

      """
    expect plan_text("{wells_text}\nstart_km 5\nserved 22") == CommandResult { stdout: expected }
    expect replay_text(expected)
      == CommandResult { stdout: "The card replays exactly. Finish at 2/08:15:47 with 920.8 Wh.\n" }
    scenarios.write_file("race", "{wells_text}\nstart_km 5\nserved 21.9")
    expect run_command("replay card big_car race")
      == refusal(1, "the card doesn't replay: line 3: the stop is too short")
  })
}

test "a stop that's fully served keeps its line, and the next is served in full" with scenarios {
  with_tool(() => {
    expect plan_text("{wells_text}\nstart_km 5\nserved 45").stdout == """
      leg       km  limit   km/h  seconds        time     Wh   joules  note
      start  5.000      -      -        -  2/08:00:00  900.0  3240000
      stop   5.000      -      -        0  2/08:00:00  900.0  3240000  Wells control stop
      drive  6.500    110  108.0       50  2/08:00:50  869.2  3129400
      drive  7.500     80   80.0       45  2/08:01:35  867.5  3123145
      stop   7.500      -      -      300  2/08:06:35  889.8  3203545  Weighbridge
      drive  8.700     60   60.0       72  2/08:07:47  885.0  3186265  the finish
      # Finish at 2/08:07:47 with 885.0 Wh.

      """
  })
}

test "served is taken off two stops in order, and then the rest is rounded up" with scenarios {
  with_tool(() => {
    two_stops = wells_text.replace("road 1.5", "stop 10 Driver change\nroad 1.5")
    expect plan_text("{two_stops}\nstart_km 5\nserved 33.3\ntick 10").stdout == """
      leg       km  limit   km/h  seconds        time     Wh   joules  note
      start  5.000      -      -        -  2/08:00:00  900.0  3240000
      stop   5.000      -      -        0  2/08:00:00  900.0  3240000  Wells control stop
      stop   5.000      -      -      410  2/08:06:50  930.5  3349880  Driver change
      drive  6.500    110  108.0       50  2/08:07:40  899.8  3239280
      drive  7.500     80   72.0       50  2/08:08:30  900.0  3240280
      stop   7.500      -      -      300  2/08:13:30  922.4  3320680  Weighbridge
      drive  8.700     60   54.0       80  2/08:14:50  919.3  3309560  the finish
      # Finish at 2/08:14:50 with 919.3 Wh.

      """
  })
}

test "a meter past the stop, only served 0 is accepted" with scenarios {
  with_tool(() => {
    expect plan_text("{wells_text}\nstart_km 5.001\nserved 22")
      == refusal(2, "served is above zero, but there's no stop where the plan starts")
    expect plan_text("{wells_text}\nstart_km 5.001\nserved 0").stdout == """
      leg       km  limit   km/h  seconds        time     Wh   joules  note
      start  5.001      -      -        -  2/08:00:00  900.0  3240000
      drive  6.500    110  107.9       50  2/08:00:50  869.3  3129600
      drive  7.500     80   80.0       45  2/08:01:35  867.5  3123345
      stop   7.500      -      -      300  2/08:06:35  889.9  3203745  Weighbridge
      drive  8.700     60   60.0       72  2/08:07:47  885.1  3186465  the finish
      # Finish at 2/08:07:47 with 885.1 Wh.

      """
  })
}

test "with a place to wait after every segment, the car waits at the first" with scenarios {
  with_tool(() => {
    text = """
      min_speed 40
      road 0.2 0 110
      stop 0
      road 0.3 1 110
      stop 0
      road 0.1 -1 110
      stop 0
      road 0.25 2 110
      stop 0
      road 0.15 0 110
      stop 0
      road 0.3 0.5 110
      stop 0
      start 23:57
      deadline 2/00:30
      charge 304
      sun 2/00:01 2/00:04 100
      sun 2/00:04 2/00:30 400
      """
    expect plan_text(text).stdout == """
      leg       km  limit  km/h  seconds        time     Wh   joules  note
      start  0.000      -     -        -  1/23:57:00  304.0  1094400
      drive  0.200    110  40.0       18  1/23:57:18  302.7  1089882
      stop   0.200      -     -      380  2/00:03:38  304.8  1097450
      drive  0.500    110  40.0       27  2/00:04:05  301.9  1086983
      stop   0.500      -     -        0  2/00:04:05  301.9  1086983
      drive  0.600    110  40.0        9  2/00:04:14  302.9  1090547
      stop   0.600      -     -        0  2/00:04:14  302.9  1090547
      drive  0.850    110  40.9       22  2/00:04:36  300.1  1080361
      stop   0.850      -     -        0  2/00:04:36  300.1  1080361
      drive  1.000    110  41.5       13  2/00:04:49  300.5  1081895
      stop   1.000      -     -        0  2/00:04:49  300.5  1081895
      drive  1.300    110  43.2       25  2/00:05:14  300.1  1080520
      stop   1.300      -     -        0  2/00:05:14  300.1  1080520
      # Finish at 2/00:05:14 with 300.1 Wh.

      """
  })
}
