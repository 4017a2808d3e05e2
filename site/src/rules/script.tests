import ./clock { gaps }

expect write(Story()) == "" and replay("") == Story()
expect replay("100-grin.5000")?.age() == 5100
expect replay("100.".repeat(12) + "end")?.is_finished == true

test "a script that breaks a rule is refused" {
  script = each(
    "0",
    "99",
    "-100",
    "630720000001",
    "100-lean",
    "100-fly",
    "100-grin.100-grin",
    "100..100",
    "end",
    "100.end",
    "hello",
  )
  expect replay(script) is none
}

expect replay("100.".repeat(12) + "100") is none
expect replay("100.".repeat(12) + "end.100") is none

test "any story reads back as itself" (picks: List<(u8, u8)>, is_finished: Bool) {
  var story = Story()
  for (gap, pick) in picks {
    if not story.jump(gaps[Int(gap) % gaps.size]) { break }
    choices = story.latest().world.choices()
    expect story.choose(choices.get(Int(pick) % (choices.size + 1)))
  }

  if is_finished { _ = story.finish() }
  expect replay(write(story)) == story
}
