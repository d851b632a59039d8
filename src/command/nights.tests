// Races that go on overnight.
import server/scenarios { CommandResult, run_command }
import ../main { plan_text, refusal, with_tool }
import ../samples { race_text }

test "the next morning's plan begins where the car is parked" with scenarios {
  with_tool(() => {
    scenarios.write_file("race", race_text.replace("16:58", "2/07:59\nstart_km 1.334"))
    expect run_command("plan car race").stdout == """
      leg       km  limit  km/h  seconds        time    Wh  joules  note
      start  1.334      -     -        -  2/07:59:00  40.5  145800
      drive  1.800     60  59.9       28  2/08:00:28  45.2  162732  the descent; parked at km 1.334 until 2/08:00:00
      # Finish at 2/08:00:28 with 45.2 Wh.

      """
  })
}

const dusk_text = """
  start 16:56
  hours 08:00 17:00
  charge 312
  min_speed 30
  tick 2
  road 1 0.5 110
  road 0.8 -1 80
  stop 1 Control
  road 1.2 1 110
  road 0.6 0 60
  sun 16:00 17:00 120
  sun 2/08:00 2/09:00 400
  """

const dusk_card = """
  leg       km  limit  km/h  seconds        time     Wh   joules  note
  start  0.000      -     -        -  1/16:56:00  312.0  1123200
  drive  1.000    110  41.8       86  1/16:57:26  304.7  1096970
  drive  1.800     80  49.6       58  1/16:58:24  306.3  1102886
  stop   1.800      -     -       60  1/16:59:24  307.9  1108586  Control
  drive  3.000    110  41.5      104  2/08:01:08  300.0  1080182  parked at km 2.216 until 2/08:00:00
  drive  3.600     60  49.0       44  2/08:01:52  300.3  1081370
  # Finish at 2/08:01:52 with 300.3 Wh.

  """

test "a nearly empty battery at dusk meets a deadline to the second" with scenarios {
  with_tool(() => {
    expect plan_text("deadline 2/09:00\n{dusk_text}") == CommandResult { stdout: dusk_card }
    scenarios.write_file("race", "deadline 2/08:01:52\n{dusk_text}")
    expect run_command("plan --threads 1 big_car race") == CommandResult { stdout: dusk_card }
    message = "every way to finish by the deadline takes the battery below the reserve"
    expect plan_text("deadline 2/08:01:51\n{dusk_text}") == refusal(1, "there's no plan: {message}")
  })
}

test "a stop that the night interrupts is finished in the morning" with scenarios {
  with_tool(() => {
    text = """
      hours 08:00 17:00
      min_speed 80
      tick 2
      road 1 0 100
      stop 2 Wells control stop
      road 0.8 0.5 90 the finish
      start 16:58:30
      deadline 2/08:02
      charge 320
      sun 16:00 17:30 200
      sun 2/07:45 2/09:00 300
      """
    expected = """
      leg       km  limit   km/h  seconds        time     Wh   joules  note
      start  0.000      -      -        -  1/16:58:30  320.0  1152000
      drive  1.000    100  100.0       36  1/16:59:06  304.5  1096524
      stop   1.000      -      -      120  2/08:01:06  480.0  1728300  Wells control stop; parked at km 1.000 until 2/08:00:00
      drive  1.800     90   90.0       32  2/08:01:38  467.9  1684620  the finish
      # Finish at 2/08:01:38 with 467.9 Wh.

      """
    expect plan_text(text) == CommandResult { stdout: expected }
  })
}

test "a leg that ends as the hours close leaves the night to the next one" with scenarios {
  with_tool(() => {
    text = """
      hours 08:00 17:00
      min_speed 80
      road 1 0 90 the ridge
      road 0.5 0 90 the finish
      start 16:59:20
      deadline 2/08:01
      charge 900
      sun 16:00 17:10 200
      sun 2/07:55 2/09:00 300
      """
    expected = """
      leg       km  limit  km/h  seconds        time     Wh   joules  note
      start  0.000      -     -        -  1/16:59:20  900.0  3240000
      drive  1.000     90  90.0       40  1/17:00:00  887.3  3194480  the ridge
      drive  1.500     90  90.0       20  2/08:00:20  937.5  3375240  the finish; parked at km 1.000 until 2/08:00:00
      # Finish at 2/08:00:20 with 937.5 Wh.

      """
    expect plan_text(text) == CommandResult { stdout: expected }
  })
}
