import ./choices { Choice }

expect event_name(:crashes) == "The landing" and event_name(:marries_the_dentist) == "A wedding"

// The record comes half a second after any other landing, and its name mustn't give that away.
expect event_name(:sets_the_record) == "The landing"

test "events share a name if they share a lane and an instant, and never across two instants" {
  events = Event.all.filter(event => event != :sets_the_record)
  for one in events {
    for other in events {
      is_shared = event_name(one) == event_name(other)
      if one.at != other.at { expect not is_shared }
      if one.at == other.at and one.thread == other.thread { expect is_shared }
    }
  }
}

test "each name is short, and none could be taken for a choice" {
  for event in Event.all {
    expect 0 < event_name(event).char_count() <= 24
    expect not Choice.all.any(choice => choice.label == event_name(event))
  }
}
