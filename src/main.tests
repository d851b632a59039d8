// These tests run the real main on a simulated machine. The basic ones are here, and those in
// command/ each have a subject.
import server/scenarios { CommandResult, run_command }
import ./samples { big_car_text, car_text, card_text, race_text }

// The machine starts with the samples' files.
pub fn with_tool(scene: fn()) {
  files = [("car", car_text), ("big_car", big_car_text), ("race", race_text), ("card", card_text)]
  scenarios.run(main, autostart: false, files: files.map(x => (x.0, x.1.bytes)), scene)
}

// Saves this as the race, and plans it for the car with the big battery.
pub fn plan_text(race: Str) -> CommandResult {
  scenarios.write_file("race", race)
  run_command("plan big_car race")
}

// Replays this card for that car, and for the race that was saved last.
pub fn replay_text(card: Str) -> CommandResult {
  scenarios.write_file("card", card)
  run_command("replay card big_car race")
}

pub fn refusal(exit_code: Int, message: Str) -> CommandResult {
  CommandResult { exit_code, stderr: "solarplan: {message}\n" }
}

test "a race is planned" with scenarios {
  with_tool(() => {
    expect run_command("plan car race") == CommandResult { stdout: card_text }
    expect run_command("plan --threads 1 car race") == CommandResult { stdout: card_text }
    scenarios.write_file("race", race_text.replace("2/09:00", "17:00"))
    expect run_command("plan car race")
      == refusal(1, "there's no plan: even at the speed limits, the finish is after the deadline")
  })
}

test "what a full battery can't hold on a descent is lost" with scenarios {
  with_tool(() => {
    text = """
      min_speed 50
      road 1 -6 80 the descent
      road 0.6 2 100 the finish
      start 12:00
      deadline 12:05
      charge 2995
      sun 12:00 12:00:30 900
      sun 12:00:30 13:00 100
      """
    expected = """
      leg       km  limit  km/h  seconds        time      Wh    joules  note
      start  0.000      -     -        -  1/12:00:00  2995.0  10782000
      drive  1.000     80  80.0       45  1/12:00:45  3000.0  10800000  the descent
      drive  1.600    100  98.1       22  1/12:01:07  2981.8  10734748  the finish
      # Finish at 1/12:01:07 with 2981.8 Wh.

      """
    expect plan_text(text) == CommandResult { stdout: expected }
  })
}

test "a card is replayed" with scenarios {
  with_tool(() => {
    expect run_command("replay card car race")
      == CommandResult { stdout: "The card replays exactly. Finish at 2/08:00:28 with 39.7 Wh.\n" }
    scenarios.write_file("card", card_text.replace(" 48 ", " 47 "))
    expect run_command("replay card car race")
      == refusal(1, "the card doesn't replay: line 5: it breaks the speed limit")
  })
}

test "a team's own card replays, though it's slower and spaced differently" with scenarios {
  with_tool(() => {
    text = """
      min_speed 40
      road 1 0 110
      stop 1 Wells control stop
      road 0.8 1 90 the finish
      start 08:00
      deadline 08:10
      charge 900
      sun 08:00 09:00 500
      """
    card = """
      # Our own, easier plan

      leg km limit km/h seconds time Wh joules note
      start 0.000 - - - 1/08:00:00 900.0 3240000
      drive 1.000 110 60.0 60 1/08:01:00 899.2 3237120
      stop 1.000 - - 90 1/08:02:30 910.7 3278520 Wells control stop
      drive 1.800 90 60.0 48 1/08:03:18 904.3 3255576 the finish

      """
    scenarios.write_file("race", text)
    expect replay_text(card)
      == CommandResult { stdout: "The card replays exactly. Finish at 1/08:03:18 with 904.3 Wh.\n" }
  })
}

test "a card that dips below the reserve within a segment doesn't replay" with scenarios {
  with_tool(() => {
    text = """
      min_speed 40
      road 1 0 60 the finish
      start 08:00
      deadline 08:05
      charge 302
      sun 08:00:30 08:01 1200
      """
    card = """
      leg       km  limit  km/h  seconds        time     Wh   joules  note
      start  0.000      -     -        -  1/08:00:00  302.0  1087200
      drive  1.000     60  60.0       60  1/08:01:00  302.8  1090080  the finish
      # Finish at 1/08:01:00 with 302.8 Wh.

      """
    scenarios.write_file("race", text)
    expect replay_text(card)
      == refusal(1, "the card doesn't replay: line 3: the battery falls below the reserve")
  })
}

test "bad input is refused" with scenarios {
  with_tool(() => {
    expect run_command("replay card car x") == refusal(2, "\"x\": no such file or folder")
    expect run_command("replay card car car") == refusal(2, "car:1: mass is given twice")
    expect run_command("plan --threads 0 car race").exit_code == 2
    expect run_command("replay card").exit_code == 2
  })
}

test "a number with too many decimal places is refused, and not rounded" with scenarios {
  with_tool(() => {
    today = "start 08:00\ndeadline 08:10\ncharge 900\nsun 08:00 09:00 500"
    message = "length must be from 0.001 to 10000 km, in steps of 0.001, not 1.0005"
    expect plan_text("min_speed 40\nroad 1.0005 0 110\n{today}") == refusal(2, "race:2: {message}")
  })
}

// With a tick of 1, the road and its stop take 72 seconds. With this one they take 160.
const coarse_text = """
  min_speed 40
  road 0.2 0 110
  road 0.2 0 110
  road 0.2 0 110
  stop 0.5
  road 0.2 0 110
  road 0.2 0 110
  road 0.2 0 110
  charge 400
  tick 20
  """

test "no plan blames the tick, unless the limits would be too slow with tick 1 too" with scenarios {
  with_tool(() => {
    tick = "there's no plan: the tick is too long to meet the deadline, so try a shorter one"
    limits = "there's no plan: even at the speed limits, the finish is after the deadline"
    morning = "{coarse_text}\nstart 08:00\nsun 08:00 09:00 600"
    expect plan_text("{morning}\ndeadline 08:01:12") == refusal(1, tick)
    expect plan_text("{morning}\ndeadline 08:01:11") == refusal(1, limits)

    dusk = "{coarse_text}\nhours 08:00 17:00\nstart 16:59\nsun 16:00 17:00 600"
    expect plan_text("{dusk}\ndeadline 2/08:01:39") == refusal(1, tick)
    expect plan_text("{dusk}\ndeadline 2/08:00:11") == refusal(1, limits)
  })
}
