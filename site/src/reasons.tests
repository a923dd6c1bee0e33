import ./plan { fit }
import ./samples { Minute, Sample, usual_film, with_changes }
import ./timecode { show }
import ./verdict { explanation }

const wolf = Event { at: 100, long: "A wolf.", is_surprise: true, importance: :essential }
const tom = Event { at: 200, long: "Tom leaves." }
const dawn = Event { at: 300, long: "The sun rises.", importance: :essential }

// Why the second of these events is left out.
fn reason_among(events: [Event], dialogue: [(Int, Int)]) -> Reason {
  plan = fit(with_changes(usual_film(600, dialogue, events), [50, 400]))
  entry = plan.entries[1]
  :left_out(shortfall) = entry.outcome else panic("it isn't left out")
  find_reason(plan, entry.event, shortfall)
}

fn reason_at(start_at: Int) -> Reason {
  reason_among([wolf, Event { ..tom, start_at }, dawn], [(0, 60), (150, 180)])
}

test "each reason is given where it applies, and the first where several do" {
  // There's too little silence here as well.
  expect reason_at(395) is :out_of_order(clash) and clash.start == 300 and not clash.comes_first
  expect reason_at(145) == :too_little_silence(Span { start: 145, end: 150 })
  expect reason_among([wolf, tom, dawn], [(150, 290)]) == :no_silence_near

  // These two are in a sound as well, and both are ahead of the surprise.
  expect reason_at(49) == :outside_scene
  expect reason_at(50) == :ahead_of_surprise(100)

  expect reason_at(100) is :still_speaking(other) and other.long == wolf.long
  expect reason_at(160) == :no_silence_then
}

// What an event at 0:15 is told, beside an essential one that has a "Start at".
fn advice_beside(at: Int, start_at: Int, long: Str, dialogue: [(Int, Int)] = []) -> Text {
  other = Event { at, start_at, long, note: "Boats", importance: :essential }
  plan = fit(usual_film(600, dialogue, [other, Event { at: 150, long: "Tom leaves." }]))
  entry = plan.entry(2) else panic("Tom has no entry")
  :left_out(shortfall) = entry.outcome else panic("Tom isn't left out")
  explanation(plan, entry.event, shortfall)
}

test "a “Start at” within an event's reach is a matter of story order if no cut would help" {
  // Tom can start from 0:13 to 0:20, and one word takes 0.7 s.
  expect advice_beside(100, 194, "Boats.").contains("first in the story and starts at 0:19.4")
  expect advice_beside(100, 193, "Boats at anchor.").ends_with("so try shortening those.")
  expect advice_beside(200, 140, "Boats.").contains("later in the story and starts at 0:14.0")

  // Here the two are in order, and there's just too little silence for both.
  expect advice_beside(200, 160, "Boats.", [(0, 150), (170, 600)])
    .ends_with("so try shortening those.")
}

test "a silence that's too short isn't denied because of story order" {
  expect advice_beside(100, 400, "Boats.", [(0, 150), (160, 300)]).contains("out of story order")
  expect advice_beside(100, 400, "Boats.", [(0, 300)])
    .ends_with("No silence is free near the event.")
}

test "story order is the reason when it's in the way, and shortening is advised when it isn't" (
  sample: Sample,
) {
  expect_sound_advice(sample.film(6))
}

test "story order and crowding are told apart in a minute of film, at any settings" (
  minute: Minute,
) {
  set_time_limit(5m)
  expect_sound_advice(minute.film())
}

fn expect_sound_advice(take film: Film) {
  for edit event in film.events { event.note = "Event {event.id}" }
  plan = fit(film)
  for position, entry in plan.entries {
    :left_out(shortfall) = entry.outcome else continue
    event = entry.event
    text = explanation(plan, event, shortfall)
    if event.start_at is some(start) and film.sounds.any(it => it.start < start < it.end) {
      expect not text.contains("story order")
    }

    var is_out_of_order = false, named = List<Event>()
    earliest = event.start_at else (event.at - film.limits.early)
    latest = event.start_at else (event.until() + film.limits.late)
    for place, other in plan.entries {
      cue = other.cue() else continue
      if event.start_at is none and other.event.start_at is none { continue }
      if (place < position and cue.start > latest) or (place > position and cue.start < earliest) {
        is_out_of_order = true
      }

      turn = if place < position { "first" } else { "later" }
      if text.contains(
        "“{other.event.note}” comes {turn} in the story and starts at {show(cue.start)}"
      ) {
        named.push(other.event)
      }
    }

    fits_alone = are_all_placed(film, [event])
    if fits_alone and is_out_of_order { expect named.size == 1 }
    other = named.first() else {
      expect text.contains("shortening") == fits_alone and not text.contains("out of story order")
      continue
    }

    expect text.contains("story order") and text.contains("a time or an importance")
    expect not text.contains("shortening") and not text.contains("No silence")

    // The two really are at odds: the times that were chosen cross, or no cut would help.
    if event.start_at is not none {
      expect is_out_of_order
    } else {
      expect not are_all_placed(film, [event, Event { ..other, long: "Cut", short: "" }])
    }
  }
}

// Whether these all fit, when no other event has any words.
fn are_all_placed(take film: Film, events: [Event]) -> Bool {
  for edit event in film.events {
    event = events.first_where(it => it.id == event.id) else Event { ..event, long: "", short: "" }
  }

  fit(film).cues().size == events.size
}
