// Why a description is left out.
//
// Its Shortfall says how much time it lacks, and whether other descriptions or a scene change are
// in the way. verdict.stet puts that and the reason into words.
import ./cues { Cue, freeze_allowed, held_back_until }
import ./film { Event, Film }
import ./plan { Plan }
import ./scenes { scene_span }
import ./shortfall { Shortfall, find_shortfall }
import ./silences { Span, are_silences_of, find_silences }

// Where several apply, the first of them is given.
pub type Reason =
  // A "Start at", its own or another's, has put it out of story order. Shortening can't help.
  | out_of_order(Clash)
  // This is the longest silence that's free for it.
  | too_little_silence(Span)
  | no_silence_near
  // The rest say why no wording, however short, could begin at its "Start at".
  | outside_scene
  | ahead_of_surprise(held_until: Int)
  | still_speaking(Event)
  | no_silence_then

// A description that's placed, and would be heard on the wrong side of one that's left out.
pub data Clash { other: Event, start: Int, comes_first: Bool }

pub fn find_reason(plan: Plan, event: Event, shortfall: Shortfall) -> Reason {
  position =
    plan.entries.find_where(entry => entry.event.id == event.id) else panic("it has no entry")
  if find_clash(plan, position) is some(clash) { return :out_of_order(clash) }
  if shortfall.room is some(room) { return :too_little_silence(room) }
  start_at = event.start_at else return :no_silence_near

  scene = scene_span(plan.film.scene_changes, event.at)
  if not (scene.start <= start_at <= scene.end) { return :outside_scene }

  held_until = held_back_until(plan.film, event)
  if start_at < held_until { return :ahead_of_surprise(held_until) }

  speaking = plan.entries[..position].last_where(
    entry => entry.cue() is some(cue) and cue.start <= start_at < cue.end
  )
  if speaking is some(entry) { :still_speaking(entry.event) } else { :no_silence_then }
}

// Finds the nearest in the story, for the event at this position.
fn find_clash(plan: Plan, position: Size) -> Clash? {
  film = plan.film
  event = plan.entries[position].event
  silences = find_silences(film)
  wanted = try start_by_itself(film, silences, event)
  for entry in reverse plan.entries[..position] {
    cue = entry.cue() else continue
    if cue.start <= wanted { break }
    after = Span { start: soonest_end(film, entry.event, cue), end: film.length }
    if is_start_at_to_blame(film, silences, event, entry.event, after) {
      return Clash { other: entry.event, start: cue.start, comes_first: true }
    }
  }

  for entry in plan.entries[position..] {
    cue = entry.cue() else continue
    if cue.start >= wanted { break }
    before = Span { start: 0, end: cue.start }
    if is_start_at_to_blame(film, silences, event, entry.event, before) {
      return Clash { other: entry.event, start: cue.start, comes_first: false }
    }
  }

  none
}

// Where it would start in its longest silence, if it had the film to itself. This is none if
// something other than the descriptions keeps it from starting at all.
fn start_by_itself(film: Film, silences: [Span], event: Event) -> Int? {
  proved require are_silences_of(film, silences)

  alone = try find_shortfall(film, silences, event, Span { start: 0, end: film.length })
  room = try alone.room

  // Just as a sound begins, there's only room for a freeze.
  is_in_sound = film.sounds.any(sound => sound.start <= room.start < sound.end)
  if is_in_sound and alone.lacks() > 0 { return none }
  event.start_at else event.at.clamp(room.start, max(room.start, room.end - alone.needed))
}

// Where this cue would end, if it were cut to one word.
fn soonest_end(film: Film, event: Event, cue: Cue) -> Int {
  cue.start + max(film.pace.time_for(1) - freeze_allowed(film, event), 0)
}

// Story order would have this event's description on one `side` of the other's. Its own "Start at"
// keeps it from moving there. The other's is to blame if it leaves too little room on that side.
fn is_start_at_to_blame(
  film: Film,
  silences: [Span],
  event: Event,
  other: Event,
  side: Span,
) -> Bool {
  proved require are_silences_of(film, silences)

  if event.start_at is not none { return true }
  if other.start_at is none { return false }
  found = find_shortfall(film, silences, event, side) else return false
  found.room is none or (found.is_crowded_out and found.lacks() > 0)
}
