// The rules for the name of a segment or a stop. A name is the rest of its line, so it could hide a
// mistake there.
part of input

// `stop 1 hour` would be a stop of one minute.
fn refuse_hours(name: [Str]) {
  if name.first() is some(unit) and unit.lower_ascii() is "h" | "hr" | "hrs" | "hour" | "hours" {
    fail Error { message: "a stop is given in minutes, so its name can't begin with {unit}" }
  }
}

// If a file lacks its last line break, a line that's appended to it becomes part of a name.
fn refuse_joined_line(name: [Str]) {
  for at in 0..name.size - 2 {
    words = name[at..at + 3]
    has_keyword = ["road", "roadworks", "wind"].any(keyword => words[0].ends_with(keyword))
    if has_keyword and words[1..].all(word => word.to_float() is not none) {
      fail Error { message: "the name seems to run into another line: {words.join(" ")}" }
    }
  }
}
