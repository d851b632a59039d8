import ./planner
import ./samples { car_text, card_text, race_text }

fn sample_race() -> Race {
  input.read_race([input.Source { name: "in", text: "{car_text}\n{race_text}" }])
}

// What's said about the sample card, once a piece of it is replaced.
fn verdict_with(piece: Str, replacement: Str) -> Text {
  race = sample_race()
  _ = check(race, card_text.replace(piece, replacement)) catch e { return e.message }
  "accepted"
}

test "a card has a line for each leg, and says where the night is spent" {
  race = sample_race()
  expect render(race, replay.replay(race, [40, 60, 48])) == card_text
}

test "midnight isn't a night if the race runs all day" {
  race = Race { ..samples.short_race(), start: calendar.day - 10 }
  expect not render(race, replay.replay(race, [40, 60])).contains("parked")
}

test "every planned card replays, with the same levels" (seed: u64) {
  race = samples.random_race(seed, 6, 100)
  rows = planner.plan(race) catch _ { return }
  expect check(race, render(race, rows)) == rows
}

test verdict_with {
  "  ", " "               => "accepted"
  "Finish", "\n\n# Done"  => "accepted"
  "111800", "111801"      => "line 3: the replay gives: drive 1.000 90 90.0 40 1/16:58:40 31.0 111800"
  "90.0", "95.0"          => "line 3: the replay gives: drive 1.000 90 90.0 40 1/16:58:40 31.0 111800"
  "145800", "145799"      => "line 2: the replay gives: start 0.000 - - - 1/16:58:00 40.5 145800"
  " 48 ", " 47 "          => "line 5: it breaks the speed limit"
  " 48 ", " 0 "           => "line 5: it breaks the speed limit"
  " 48 ", " x "           => "line 5: expected a number of seconds in column 5"
  " 48 ", " 99999999999 " => "line 5: expected a number of seconds in column 5"
  "stop", "#"             => "this race needs 5 lines, and the card has 4"
}
