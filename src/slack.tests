test "the slack always grows, and only ends after the most has been tried" (slack: u32, most: u32) {
  wider = widened(Int(slack) + 1, each(false, true), most)
  expect wider > Int(slack) + 1 and (wider == endless) == (Int(slack) + 1 >= most)
}
