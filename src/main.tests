// These tests run the real main on a simulated machine. The basic ones are here, and those in
// command/ each have a subject.
import server/scenarios { CommandResult, run_command }
import ./samples { big_car_text, car_text, card_text, race_text }

// The machine starts with the samples' files.
pub fn with_tool(scene: fn()) {
  files = [("car", car_text), ("big_car", big_car_text), ("race", race_text), ("card", card_text)]
  scenarios.run(main, autostart: false, files: files.map(x => (x.0, x.1.bytes)), scene)
}

// Saves this as the race, and plans it for the car with the big battery.
pub fn plan_text(race: Str) -> CommandResult {
  scenarios.write_file("race", race)
  run_command("plan big_car race")
}

// Replays this card for that car, and for the race that was saved last.
pub fn replay_text(card: Str) -> CommandResult {
  scenarios.write_file("card", card)
  run_command("replay card big_car race")
}

pub fn refusal(exit_code: Int, message: Str) -> CommandResult {
  CommandResult { exit_code, stderr: "solarplan: {message}\n" }
}

test "a race is planned" with scenarios {
  with_tool(() => {
    expect run_command("plan car race") == CommandResult { stdout: card_text }
    expect run_command("plan --threads 1 car race") == CommandResult { stdout: card_text }
    scenarios.write_file("race", race_text.replace("2/09:00", "17:00"))
    expect run_command("plan car race")
      == refusal(1, "there's no plan: even at the speed limits, the finish is after the deadline")
  })
}

test "a card is replayed" with scenarios {
  with_tool(() => {
    expect run_command("replay card car race")
      == CommandResult { stdout: "The card replays exactly. Finish at 2/08:00:28 with 39.7 Wh.\n" }
    scenarios.write_file("card", card_text.replace(" 48 ", " 47 "))
    expect run_command("replay card car race")
      == refusal(1, "the card doesn't replay: line 5: it breaks the speed limit")
  })
}

test "bad input is refused" with scenarios {
  with_tool(() => {
    expect run_command("replay card car x") == refusal(2, "\"x\": no such file or folder")
    expect run_command("replay card car car") == refusal(2, "car:1: mass is given twice")
    expect run_command("plan --threads 0 car race").exit_code == 2
    expect run_command("replay card").exit_code == 2
  })
}

// With a tick of 1, the road and its stop take 72 seconds. With this one they take 160.
const coarse_text = """
  min_speed 40
  road 0.2 0 110
  road 0.2 0 110
  road 0.2 0 110
  stop 0.5
  road 0.2 0 110
  road 0.2 0 110
  road 0.2 0 110
  charge 400
  tick 20
  """

test "no plan blames the tick, unless the limits would be too slow with tick 1 too" with scenarios {
  with_tool(() => {
    tick = "there's no plan: the tick is too long to meet the deadline, so try a shorter one"
    limits = "there's no plan: even at the speed limits, the finish is after the deadline"
    morning = "{coarse_text}\nstart 08:00\nsun 08:00 09:00 600"
    expect plan_text("{morning}\ndeadline 08:01:12") == refusal(1, tick)
    expect plan_text("{morning}\ndeadline 08:01:11") == refusal(1, limits)

    dusk = "{coarse_text}\nhours 08:00 17:00\nstart 16:59\nsun 16:00 17:00 600"
    expect plan_text("{dusk}\ndeadline 2/08:01:39") == refusal(1, tick)
    expect plan_text("{dusk}\ndeadline 2/08:00:11") == refusal(1, limits)
  })
}
