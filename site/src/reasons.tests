import ./plan { fit }
import ./samples { usual_film, with_changes }

const wolf = Event { at: 100, long: "A wolf.", is_surprise: true, importance: :essential }
const tom = Event { at: 200, long: "Tom leaves." }
const dawn = Event { at: 300, long: "The sun rises.", importance: :essential }

// Why the second of these events is left out.
fn reason_among(events: [Event], dialogue: [(Int, Int)]) -> Reason {
  plan = fit(with_changes(usual_film(600, dialogue, events), [50, 400]))
  entry = plan.entries[1]
  :left_out(shortfall) = entry.outcome else panic("it isn't left out")
  find_reason(plan, entry.event, shortfall)
}

fn reason_at(start_at: Int) -> Reason {
  reason_among([wolf, Event { ..tom, start_at }, dawn], [(0, 60), (150, 180)])
}

test "each reason is given where it applies, and the first where several do" {
  // There's too little silence here as well.
  expect reason_at(395) is :out_of_order(clash) and clash.start == 300 and not clash.comes_first
  expect reason_at(145) == :too_little_silence(Span { start: 145, end: 150 })
  expect reason_among([wolf, tom, dawn], [(150, 290)]) == :no_silence_near

  // These two are in a sound as well, and both are ahead of the surprise.
  expect reason_at(49) == :outside_scene
  expect reason_at(50) == :ahead_of_surprise(100)

  expect reason_at(100) is :still_speaking(other) and other.long == wolf.long
  expect reason_at(160) == :no_silence_then
}
