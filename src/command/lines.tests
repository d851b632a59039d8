// How the command reads lines, and the names on them.
import server/scenarios { CommandResult, run_command }
import ../main { plan_text, refusal, with_tool }
import ../samples { card_text, race_text }

fn is_leg(line: Str) -> Bool { line.starts_with("road") or line.starts_with("stop") }

test "a road whose lines end with CR alone is planned to its end" with scenarios {
  with_tool(() => {
    lines = race_text.lines()
    scenarios.write_file("race", lines.filter(line => not is_leg(line)).join("\n"))
    scenarios.write_file("road", lines.filter(is_leg).join("\r"))
    expect run_command("plan car race road") == CommandResult { stdout: card_text }
  })
}

test "a byte-order mark, tabs and a mix of line breaks are all read" with scenarios {
  with_tool(() => {
    straight = "road\t0.6\t0.5\t110\tthe  long   straight # resurfaced"
    scenarios.write_file("road", "\u{feff}min_speed 60\r{straight}\r\rroad 0.5 0 110\r")
    today = "start 08:00\r\ndeadline 08:03\r\ncharge 306\r\nsun 08:00 09:00 500"
    scenarios.write_file("today", today)
    expected = """
      leg       km  limit  km/h  seconds        time     Wh   joules  note
      start  0.000      -     -        -  1/08:00:00  306.0  1101600
      drive  0.600    110  67.5       32  1/08:00:32  302.0  1087488  the long straight
      drive  1.100    110  69.2       26  1/08:00:58  300.3  1081300
      # Finish at 1/08:00:58 with 300.3 Wh.

      """
    expect run_command("plan big_car road today") == CommandResult { stdout: expected }
  })
}

const morning_text = """
  start 08:00
  deadline 08:09
  charge 322
  sun 08:00 09:00 600
  min_speed 40
  road 1.5 0 110
  road 1.2 0.4 110 the bridge
  """

test "a line that's joined to a name is refused, even behind the car" with scenarios {
  with_tool(() => {
    joined = "road 1 0 90 the finishroadworks 1.5 2.7 60"
    expect plan_text("{morning_text}\nstop 1 Wells control stop\n{joined}")
      == refusal(2, "race:9: the name seems to run into another line: finishroadworks 1.5 2.7")

    behind = "stop 1 Wells control stoproad 0.8 -0.3 70 the ford"
    expected = refusal(2, "race:8: the name seems to run into another line: stoproad 0.8 -0.3")
    expect plan_text("{morning_text}\n{behind}\nroad 1 0 90 the finish\nstart_km 3") == expected
    expect run_command("replay card big_car race") == expected
  })
}

test "a stop that's given in hours is refused, even behind the car" with scenarios {
  with_tool(() => {
    message = "a stop is given in minutes, so its name can't begin with"
    expect plan_text("{morning_text}\nstop 1 hour\nroad 1 0 90 the finish")
      == refusal(2, "race:8: {message} hour")

    expected = refusal(2, "race:8: {message} Hrs")
    road = "{morning_text}\nstop 1.5 Hrs at Wells\nroad 1 0 90 the finish"
    expect plan_text("{road}\n{each("", "start_km 3")}") == expected
    expect run_command("replay card big_car race") == expected
  })
}

test "names that only look like hours or like other lines are on the card" with scenarios {
  with_tool(() => {
    text = """
      min_speed 40
      road 1.5 0 110 Ring road 2
      stop 0.5 Hourglass Inn
      road 1.2 0.4 110 hour 2 of 9
      stop 0.5 min Control stop 2
      road 0.8 0 90 Gate 12 14
      road 1 0 90 past the roadworks
      start 08:00
      deadline 08:09
      charge 322
      sun 08:00 09:00 600
      """
    expect plan_text(text).stdout == """
      leg       km  limit  km/h  seconds        time     Wh   joules  note
      start  0.000      -     -        -  1/08:00:00  322.0  1159200
      drive  1.500    110  81.8       66  1/08:01:06  313.2  1127586  Ring road 2
      stop   1.500      -     -       30  1/08:01:36  317.8  1144266  Hourglass Inn
      drive  2.700    110  83.0       52  1/08:02:28  306.9  1104902  hour 2 of 9
      stop   2.700      -     -       30  1/08:02:58  311.5  1121582  min Control stop 2
      drive  3.500     90  82.2       35  1/08:03:33  306.7  1104292  Gate 12 14
      drive  4.500     90  83.7       43  1/08:04:16  300.3  1081115  past the roadworks
      # Finish at 1/08:04:16 with 300.3 Wh.

      """
  })
}
