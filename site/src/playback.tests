import ./plan { fit }
import ./samples { Minute, Sample, film_with, harbor_film, scene_number }

// The description runs from 2.0 s to 3.0 s, and then the picture is held for 1.0 s.
fn frozen_plan() -> Plan {
  fit(film_with([(0, 20), (30, 100)], [Event { at: 20, short: "a b c d", may_freeze: true }]))
}

test "a freeze holds the picture, and the next line waits for it" {
  frames = [19, 20, 29, 30, 39, 40, 41].map(time => frame_at(frozen_plan(), time))
  expect frames.map(frame => frame.film_time) == [19, 20, 29, 30, 30, 30, 31]
  expect frames.map(frame => frame.freeze_left) == [0, 0, 0, 10, 1, 0, 0]
  expect frames.map(frame => frame.narration?.elapsed else -1) == [-1, 0, 9, 10, 19, -1, -1]
  expect frames.map(frame => frame.heard.size) == [1, 0, 0, 0, 0, 1, 1]
  expect running_length(frozen_plan()) == 110
}

test "the playhead stays on its picture when a freeze goes" {
  unfrozen = fit(film_with([], []))
  expect playhead_at(frozen_plan(), 60).running_time(unfrozen) == 50
  expect playhead_at(frozen_plan(), 35).running_time(unfrozen) == 30
}

test "playing through shows each picture once, and gives everything its full time" (
  sample: Sample,
) {
  plan = fit(sample.film(8))
  frames = List.filled_by(running_length(plan), time => frame_at(plan, time))
  expect frames.filter(frame => frame.freeze_left == 0).map(frame => frame.film_time)
    == List.filled_by(plan.film.length, time => time)

  for sound in plan.film.sounds {
    expect frames.count(frame => frame.heard.has(sound)) == sound.end - sound.start
  }

  for entry in plan.entries {
    expected = if entry.outcome is :placed(cue) {
      entry.event.word_count(cue.wording) * 3
    } else {
      0
    }

    expect frames.count(frame => frame.narration?.event == entry.event) == expected
  }

  for time in 0..=running_length(plan) { expect playhead_at(plan, time).running_time(plan) == time }
}

test "at a scene change, the playhead stays on its side when a freeze there goes" {
  var film = harbor_film()
  plan = fit(film)
  expect Playhead { film_time: 88 }.running_time(plan) == 98
  film.remove_event(1)
  expect playhead_at(plan, 103).running_time(fit(film)) == 93
  expect playhead_at(plan, 93).running_time(fit(film)) == 88
}

test "the scenes are shown in order, and nothing is narrated or on screen outside its own" (
  minute: Minute,
) {
  set_time_limit(5m)
  film = minute.film()
  plan = fit(film)
  var last_scene = 1
  for time in 0..=running_length(plan) {
    frame = frame_at(plan, time)
    scene = scene_number(film, frame.picture)
    expect scene >= last_scene and playhead_at(plan, time).running_time(plan) == time
    if frame.narration is some(now) { expect scene_number(film, now.event.at) == scene }

    latest = film.events.filter(it => it.at <= frame.picture).max_by(it => (it.at, it.id))
    is_in_scene = latest is some(event) and scene_number(film, event.at) == scene
    expect on_screen(plan, frame.picture) == (if is_in_scene { latest } else { none })
    last_scene = scene
  }
}
