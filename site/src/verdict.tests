import ./film { Film }
import ./plan { fit }
import ./samples { Minute, Sample }

test "story order is the reason when it's in the way, and shortening is advised when it isn't" (
  sample: Sample,
) {
  expect_sound_advice(sample.film(6))
}

test "and so it is in a minute of film, at any settings" (minute: Minute) {
  set_time_limit(5m)
  expect_sound_advice(minute.film())
}

fn expect_sound_advice(take film: Film) {
  for edit event in film.events { event.note = "Event {event.id}" }
  plan = fit(film)
  for position, entry in plan.entries {
    :left_out(shortfall) = entry.outcome else continue
    seen = entry.event
    text = explanation(plan, seen, shortfall)
    if seen.start_at is some(start) and film.sounds.any(it => it.start < start < it.end) {
      expect not text.contains("story order")
    }

    var is_out_of_order = false, named = List<Event>()
    earliest = seen.start_at else (seen.at - film.limits.early)
    latest = seen.start_at else (seen.until() + film.limits.late)
    for place, other in plan.entries {
      cue = other.cue() else continue
      if seen.start_at is none and other.event.start_at is none { continue }
      if (place < position and cue.start > latest) or (place > position and cue.start < earliest) {
        is_out_of_order = true
      }

      turn = if place < position { "first" } else { "later" }
      if text.contains(
        "“{other.event.note}” comes {turn} in the story and starts at {show(cue.start)}"
      ) {
        named.push(other.event)
      }
    }

    fits_alone = are_all_placed(film, [seen])
    if fits_alone and is_out_of_order { expect named.size == 1 }
    other = named.first() else {
      expect text.contains("shortening") == fits_alone and not text.contains("out of story order")
      continue
    }

    expect text.contains("story order") and text.contains("a time or an importance")
    expect not text.contains("shortening") and not text.contains("No silence")

    // The two really are at odds: the times that were chosen cross, or no cut would help.
    if seen.start_at is not none {
      expect is_out_of_order
    } else {
      expect not are_all_placed(film, [seen, Event { ..other, long: "Cut", short: "" }])
    }
  }
}

// Whether these all fit, when no other event has any words.
fn are_all_placed(take film: Film, events: [Event]) -> Bool {
  for edit event in film.events {
    event = events.first_where(it => it.id == event.id) else Event { ..event, long: "", short: "" }
  }

  fit(film).cues().size == events.size
}
