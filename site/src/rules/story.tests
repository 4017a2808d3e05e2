import ./clock { day, gaps }

test "twelve blinks make a story of 1.2 seconds, and there's no thirteenth" {
  var story = Story()
  for _ in 0..12 { expect story.jump(blink) }
  expect not story.jump(blink)
  expect story.age() == 1200 and story.panels_left() == 0
}

test "a blink isn't lost beside 220 years" {
  var story = Story()
  expect story.jump(blink)
  for _ in 0..11 { expect story.jump(20 * year) }
  expect story.age() == 6_937_920_000_100
}

test "only the last choice that's picked in a panel counts" {
  var story = Story()
  expect story.jump(blink) and story.choose(:reach_for_strap) and story.choose(:grin)
  expect story.jump(5000)
  expect story.latest().world.past.chosen == [:grin]
  expect story.latest().shown == :event(:crashes)
}

test "a choice is refused before its time, after it, and once the story is finished" {
  var story = Story()
  expect not story.choose(:hum) and not story.finish()
  expect story.jump(blink) and not story.choose(:lean)
  for _ in 0..11 { expect story.jump(year) }
  expect not story.choose(:lean) and story.choose(:hum)
  expect story.finish() and not story.choose(none)
}

test "every panel after the first has a choice to make" (picks: List<(u8, u8)>) {
  var story = Story()
  for (gap, choice) in picks {
    if not story.jump(gaps[Int(gap) % gaps.size]) { break }
    choices = story.latest().world.choices()
    expect not choices.is_empty()
    expect story.choose(choices[Int(choice) % choices.size])
  }
}

test "a panel's event is drawn from the world in which it happened" {
  var story = Story()
  expect story.jump(blink) and story.choose(:reach_for_strap) and story.jump(20 * year)
  moment = story.moment_shown(2)
  expect moment.now == 3 * year + 130 * 86_400_000 and moment.past.saw(:lands)
  expect moment.past.happened.last() == :marries_the_dentist
  expect story.panels[2].is_late() and not story.panels[1].is_late()
}

test "a strip up to a panel is the story as it stood there" (picks: [(u8, u8); 12]) {
  var strip = Story(), stages: List<Story> = [Story()]
  for (gap, pick) in picks {
    expect strip.jump(gaps[Int(gap) % gaps.size])
    choices = strip.latest().world.choices()
    expect strip.choose(choices.get(Int(pick) % (choices.size + 1)))
    stages.push(strip)
  }

  expect strip.finish()
  for index, stage in stages {
    expect strip.up_to(index) == stage
    expect stage.leads_to(strip) and not strip.leads_to(stage)
  }
}

test "a story leads to one with another choice in its latest panel, but not in an earlier one" {
  var grinning = Story(), reaching = Story()
  expect grinning.jump(blink) and grinning.choose(:grin)
  expect reaching.jump(blink) and reaching.choose(:reach_for_strap) and reaching.jump(blink)
  expect grinning.leads_to(reaching) and not reaching.leads_to(grinning)
  expect grinning.jump(blink) and not grinning.leads_to(reaching)
}

// Counts from the takeoff, which is in winter, as 0.
fn season_number(time: Int) -> Int {
  [60, 120, 210, 280].count(first => first <= time / day % 365) % 4
}

test "a snapshot is an event that's stale or out of season, and no other" (picks: [u8; 12]) {
  var story = Story()
  for pick in picks {
    // These are the gaps from 14 days up, since the shorter seldom reach another season.
    expect story.jump(gaps[20 + Int(pick) % 11])
    (panel, now) = (story.latest(), story.age())
    then = if panel.shown is :event(event) { event.at } else { now }
    is_stale = now - then > 2 * year or (now - then > 3 * second and 4 * (now - then) > now)
    expect panel.is_late() == (is_stale or season_number(then) != season_number(now))
  }
}

test "a winter's event is still in season the winter after" {
  var story = Story()
  expect story.jump(18 * year) and story.jump(2 * year)
  expect story.latest().shown == :event(:gray_hair) and not story.latest().is_late()
}
