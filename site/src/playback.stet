// The film and its narration played together.
//
// There are two clocks. Film time is the original's, and stands still during a freeze. Running time
// is what a listener's watch would say, so each freeze puts it further ahead.
import ./cues { Cue, freeze_side }
import ./film { Event, Sound }
import ./plan { Entry, Plan }
import ./scenes { is_same_scene, scene_start }

// A description that's being spoken, and how long ago it began.
pub data Narration { event: Event, cue: Cue, elapsed: Int }

pub data Frame {
  film_time: Int,
  // The film time of the picture that's showing. It's a tenth behind during a freeze before a scene
  // change, which holds the old scene's last picture.
  picture: Int,
  // How much longer the picture will be held, or zero while it's moving.
  freeze_left: Int = 0,
  narration: Narration? = none,
  heard: List<Sound> = [],
}

pub fn frame_at(plan: Plan, running_time: Int) -> Frame {
  // The narrator is never heard at the same time as the soundtrack.
  claim if result.narration is not none {
    result.heard.is_empty()
      and (result.freeze_left > 0
        or every sound in plan.film.sounds { not (sound.start <= result.film_time < sound.end) })
  }

  // Nor is a surprise narrated before the picture has reached it.
  claim if result.narration is some(now) and now.event.is_surprise {
    result.film_time >= result.picture >= now.event.at
  }

  // Nor is any event narrated over another scene's picture.
  claim if result.narration is some(now) {
    is_same_scene(plan.film.scene_changes, now.event.at, result.picture)
  }

  // A description that has a chosen start has been under way since just then.
  claim if result.narration is some(now) and now.event.start_at is some(start_at) {
    now.elapsed >= 0
      and start_at <= result.film_time
      and result.film_time == min(start_at + now.elapsed, now.cue.end)
  }

  // The picture is the one at the film's time, unless it's being held at a change.
  claim result.picture == result.film_time
    or (result.picture == result.film_time - 1
      and result.freeze_left > 0
      and any change in plan.film.scene_changes { change.at == result.film_time })

  var frozen_so_far = 0
  for entry in plan.entries {
    :placed(cue) = entry.outcome else continue
    elapsed = running_time - frozen_so_far - cue.start
    if elapsed < 0 { break }
    if elapsed < cue.length() {
      is_frozen = cue.start + elapsed >= cue.end
      film_time = min(cue.start + elapsed, cue.end)
      return Frame {
        film_time,
        picture: if is_frozen and is_held_before_change(plan, entry) {
          film_time - 1
        } else {
          film_time
        },
        freeze_left: if is_frozen { cue.length() - elapsed } else { 0 },
        narration: Narration { event: entry.event, cue, elapsed },
        heard: if is_frozen { [] } else { sounds_at(plan, film_time) },
      }
    }

    frozen_so_far += cue.freeze
  }

  film_time = running_time - frozen_so_far
  Frame { film_time, picture: film_time, heard: sounds_at(plan, film_time) }
}

fn is_held_before_change(plan: Plan, entry: Entry) -> Bool {
  entry.outcome is :placed(cue) and freeze_side(plan.film, entry.event, cue) == :before
}

// The latest event to have been seen in this picture's scene.
pub fn on_screen(plan: Plan, picture: Int) -> Event? {
  claim if result is some(event) {
    event.at <= picture and is_same_scene(plan.film.scene_changes, event.at, picture)
  }

  start = scene_start(plan.film.scene_changes, picture)
  plan.entries.last_where(entry => start <= entry.event.at <= picture)?.event
}

fn sounds_at(plan: Plan, film_time: Int) -> List<Sound> {
  plan.film.sounds.filter(sound => sound.start <= film_time < sound.end)
}

// The running time at which the picture first reaches this film time. At a scene change, that's
// when the new scene appears.
pub fn running_time_of(plan: Plan, film_time: Int) -> Int {
  film_time
    + plan.cues().sum(cue => if cue.end < film_time { cue.freeze } else { 0 })
    + freezes_at(plan, film_time).0
}

// How long the film stands still at this time: before a scene change there, and otherwise.
fn freezes_at(plan: Plan, film_time: Int) -> (Int, Int) {
  var before = 0, after = 0
  for entry in plan.entries {
    :placed(cue) = entry.outcome else continue
    if cue.end != film_time { continue }
    if is_held_before_change(plan, entry) { before += cue.freeze } else { after += cue.freeze }
  }

  (before, after)
}

pub fn total_freeze(plan: Plan) -> Int { plan.cues().sum(cue => cue.freeze) }

pub fn running_length(plan: Plan) -> Int { plan.film.length + total_freeze(plan) }

// A place to play from. Unlike a running time, it stays on the same picture when an edit adds or
// removes a freeze before it. `held` is how long that picture has been frozen. It's negative
// while a freeze before a scene change keeps the picture waiting.
pub data Playhead { film_time: Int = 0, held: Int = 0 }

pub fn playhead_at(plan: Plan, running_time: Int) -> Playhead {
  film_time = frame_at(plan, running_time).film_time
  Playhead { film_time, held: running_time - running_time_of(plan, film_time) }
}

pub fn Playhead.running_time(self, plan: Plan) -> Int {
  film_time = @film_time.clamp(0, plan.film.length)
  (before, after) = freezes_at(plan, film_time)
  running_time_of(plan, film_time) + @held.clamp(-before, after)
}
