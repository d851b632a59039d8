// Races with roadworks.
import server/scenarios { CommandResult, run_command }
import ../main { plan_text, refusal, replay_text, with_tool }

const bridge_text = """
  min_speed 40
  road 1.5 0 110
  road 1.2 0.4 110 the bridge
  stop 1 Wells control stop
  road 1 0 90
  road 1.4 0 110
  road 0.9 -0.3 110 the finish
  start 08:00
  deadline 08:09
  sun 08:00 09:00 600
  """

test "the card lists the roadworks' limit, and replays" with scenarios {
  with_tool(() => {
    expected = """
      leg       km  limit  km/h  seconds        time     Wh   joules  note
      start  0.000      -     -        -  1/08:00:00  322.0  1159200
      drive  1.500    110  84.3       64  1/08:01:04  312.0  1123360
      drive  2.700     60  60.0       72  1/08:02:16  309.5  1114432  the bridge
      stop   2.700      -     -       60  1/08:03:16  318.8  1147792  Wells control stop
      drive  3.700     90  83.7       43  1/08:03:59  312.3  1124615
      drive  5.100    110  82.6       61  1/08:05:00  303.8  1093871
      drive  6.000    110  83.0       39  1/08:05:39  300.1  1080611  the finish
      # Finish at 1/08:05:39 with 300.1 Wh.

      """
    expect plan_text("{bridge_text}\ncharge 322\nroadworks 1.5 2.7 60")
      == CommandResult { stdout: expected }
    expect replay_text(expected)
      == CommandResult { stdout: "The card replays exactly. Finish at 1/08:05:39 with 300.1 Wh.\n" }
  })
}

test "a card that was planned without the roadworks doesn't replay with them" with scenarios {
  with_tool(() => {
    unaware = """
      leg       km  limit  km/h  seconds        time     Wh   joules  note
      start  0.000      -     -        -  1/08:00:00  322.0  1159200
      drive  1.500    110  79.4       68  1/08:01:08  314.3  1131524
      drive  2.700    110  78.5       55  1/08:02:03  305.0  1098139  the bridge
      stop   2.700      -     -       60  1/08:03:03  314.3  1131499  Wells control stop
      drive  3.700     90  78.2       46  1/08:03:49  309.5  1114295
      drive  5.100    110  78.7       64  1/08:04:53  302.6  1089463
      drive  6.000    110  79.0       41  1/08:05:34  300.0  1080197  the finish
      # Finish at 1/08:05:34 with 300.0 Wh.

      """
    expect plan_text("{bridge_text}\ncharge 322") == CommandResult { stdout: unaware }
    scenarios.write_file("card", unaware)
    scenarios.write_file("works", "roadworks 1.5 2.7 60")
    expect run_command("replay card big_car race works")
      == refusal(1, "the card doesn't replay: line 4: it breaks the speed limit")
  })
}

test "a segment takes the lowest limit of the roadworks that reach it" with scenarios {
  with_tool(() => {
    works = "roadworks 0.2 0.4 50\nroadworks 0.4 1.501 70\nroadworks 5.9 20 60"
    expect plan_text("{bridge_text}\ncharge 322\n{works}").stdout == """
      leg       km  limit   km/h  seconds        time     Wh   joules  note
      start  0.000      -      -        -  1/08:00:00  322.0  1159200
      drive  1.500     50   50.0      108  1/08:01:48  328.2  1181556
      drive  2.700     70   69.6       62  1/08:02:50  322.1  1159732  the bridge
      stop   2.700      -      -       60  1/08:03:50  331.4  1193092  Wells control stop
      drive  3.700     90   90.0       40  1/08:04:30  323.0  1162932
      drive  5.100    110  109.5       46  1/08:05:16  302.3  1088504
      drive  6.000     60   60.0       54  1/08:06:10  305.0  1098062  the finish
      # Finish at 1/08:06:10 with 305.0 Wh.

      """
  })
}

test "roadworks behind the car or beyond the finish don't count" with scenarios {
  with_tool(() => {
    works = "roadworks 1.6 2 30\nroadworks 3.8 3.9 60\nroadworks 6 7 20"
    expect plan_text("{bridge_text}\ncharge 311\nstart_km 2\n{works}").stdout == """
      leg       km  limit  km/h  seconds        time     Wh   joules  note
      start  2.000      -     -        -  1/08:00:00  311.0  1119600
      drive  2.700    110  90.0       28  1/08:00:28  303.1  1091264  the bridge
      stop   2.700      -     -       60  1/08:01:28  312.3  1124624  Wells control stop
      drive  3.700     90  87.8       41  1/08:02:09  304.6  1096908
      drive  5.100     60  60.0       84  1/08:03:33  305.8  1100940
      drive  6.000    110  90.0       36  1/08:04:09  300.2  1080780  the finish
      # Finish at 1/08:04:09 with 300.2 Wh.

      """
  })
}

test "a segment has the lowest of its own, its crosswind and its roadworks limit" with scenarios {
  with_tool(() => {
    text = """
      min_speed 55
      crosswind 20 65
      heading 0
      road 0.5 0 50 the town
      road 0.8 0 110
      heading 90
      road 0.7 0 110 the causeway
      start 08:00
      deadline 08:05
      charge 900
      sun 08:00 09:00 500
      wind 0 2 25 0
      roadworks 0 2 80
      """
    expected = """
      leg       km  limit  km/h  seconds        time     Wh   joules  wind  note
      start  0.000      -     -        -  1/08:00:00  900.0  3240000     -
      drive  0.500     50  50.0       36  1/08:00:36  898.9  3236364  25.0  the town
      drive  1.300     80  80.0       36  1/08:01:12  888.7  3199608  25.0
      drive  2.000     65  64.6       39  1/08:01:51  887.2  3194265   0.0  the causeway
      # Finish at 1/08:01:51 with 887.2 Wh.

      """
    expect plan_text(text) == CommandResult { stdout: expected }
  })
}

test "the minimum speed gives way to roadworks, in a crosswind too" with scenarios {
  with_tool(() => {
    text = """
      min_speed 40
      crosswind 15 80
      heading 180
      road 1.5 0 110
      heading 90
      road 0.5 0 110 one lane
      road 1 0 110
      heading 0
      road 1.4 0 110 the finish
      start 08:00
      deadline 08:09
      charge 330
      sun 08:00 09:00 600
      wind 0 50 20 180
      roadworks 1.5 2 25
      """
    expect plan_text(text).stdout == """
      leg       km  limit   km/h  seconds        time     Wh   joules   wind  note
      start  0.000      -      -        -  1/08:00:00  330.0  1188000      -
      drive  1.500    110   91.5       59  1/08:00:59  308.4  1110474   20.0
      drive  2.000     25   25.0       72  1/08:02:11  317.3  1142514    0.0  one lane
      drive  3.000     80   80.0       45  1/08:02:56  312.0  1123434    0.0
      drive  4.400    110  105.0       48  1/08:03:44  300.7  1082730  -20.0  the finish
      # Finish at 1/08:03:44 with 300.7 Wh.

      """
  })
}

test "roadworks that overlap are refused, and so are those of no length" with scenarios {
  with_tool(() => {
    expect plan_text("{bridge_text}\ncharge 322\nroadworks 1 3 60\nroadworks 2.999 4 40")
      == refusal(2, "race:13: the roadworks begin before the last roadworks line ends")
    expect plan_text("{bridge_text}\ncharge 322\nroadworks 3 3 60")
      == refusal(2, "race:12: the roadworks must end after they begin")
  })
}
