// Says where an event's description went, or why it didn't fit and what would help.
import icons { Icon }
import ./cues { Cue, held_back_until }
import ./film { Event }
import ./plan { Entry, Plan }
import ./player
import ./project
import ./scenes { scene_span }
import ./shortfall { Shortfall }
import ./timecode { show, show_length }

pub view Verdict(entry: Entry) {
  <div
    class="verdict"
    class.lacking={entry.outcome is :left_out(_)}
    class.fits={entry.outcome is :placed(_)}
    role="status"
  >
    match entry.outcome {
      :placed(cue) => {
        <Placed seen={entry.event} cue={cue}/>
        <button class="small" on.click={player.audition(entry)}>
          <Icon name={icons.play}/>"Play it in context"
        </button>
      }
      :left_out(shortfall) => <LeftOut seen={entry.event} shortfall={shortfall}/>
      :unwritten => {
        <strong>"No words yet"</strong>
        <p>
          "Write what a listener needs to know. A short wording gives a tight silence a second chance."
        </p>
      }
    }
  </div>
}

view Placed(seen: Event, cue: Cue) {
  <strong>"The {cue.wording.name} wording fits"</strong>
  <p>
    "It starts at {show(cue.start)}, {distance_in_words(seen, cue.start)}."
    if cue.freeze > 0 {
      " The picture freezes at {show(cue.end)} for {show_length(cue.freeze)}, to let it finish."
    }
  </p>
}

fn distance_in_words(seen: Event, start: Int) -> Text {
  distance = start - seen.at
  if distance == 0 { return "right on the event" }
  moment = if seen.lasts > 0 { "the event is first seen" } else { "the event" }
  "{show_length(distance.abs())} {if distance < 0 { "before" } else { "after" }} {moment}"
}

view LeftOut(seen: Event, shortfall: Shortfall) {
  live would_freeze_help = not seen.may_freeze
    and shortfall.room is not none
    and shortfall.lacks() <= project.film.limits.longest_freeze

  <strong>"It doesn't fit, and lacks {show_length(shortfall.lacks())}"</strong>
  <div class="gauge" aria-hidden="true">
    <span style.width="{100 * shortfall.available() / shortfall.needed}%"></span>
  </div>
  <p>{explanation(project.plan, seen, shortfall)}</p>
  if @would_freeze_help {
    <button class="small" on.click={project.change_event(seen.id, it => it.may_freeze = true)}>
      <Icon name={icons.snowflake}/>"Allow a freeze"
    </button>
  }
}

fn explanation(plan: Plan, seen: Event, shortfall: Shortfall) -> Text {
  var text = "The {shortfall.wording.name} wording needs {show_length(shortfall.needed)}. "
  text.add(room_in_words(plan, seen, shortfall))
  words_that_fit = plan.film.pace.words_within(shortfall.available())
  if words_that_fit > 0 {
    text.add(" There's time for {words_that_fit.with_noun("word", "words")}.")
  }

  if shortfall.is_crowded_out {
    text.add(" It would fit but for the descriptions around it, so try shortening those.")
    if seen.start_at is not none { text.add(" Or choose another time.") }
  }

  if shortfall.is_scene_in_the_way { text.add(" A scene change is in the way.") }
  text
}

fn room_in_words(plan: Plan, seen: Event, shortfall: Shortfall) -> Text {
  in_scene = if plan.film.scene_changes.is_empty() { "" } else { " in its scene" }
  silence = match (seen.start_at, shortfall.room) {
    (none, none) => "No silence is free near the event{in_scene}"
    (none, some(room)) => "The longest free silence near the event{in_scene} is {show_length(room.length())}, at {show(room.start)}"
    (some(start), none) => "You chose {show(start)}, but {obstacle_in_words(plan, seen, start)}"
    (some(start), some(room)) => "You chose {show(start)}. From then, the free silence{in_scene} is {show_length(room.length())}"
  }

  if shortfall.freeze == 0 { return "{silence}." }
  "{silence}, and a freeze can add {show_length(shortfall.freeze)}."
}

// Why no wording, however short, could start at the chosen time.
fn obstacle_in_words(plan: Plan, seen: Event, start: Int) -> Text {
  scene = scene_span(plan.film.scene_changes, seen.at)
  if not (scene.start <= start <= scene.end) { return "that's outside the event's scene" }

  held_until = held_back_until(plan.film, seen)
  if start < held_until {
    return "starting before {show(held_until)} could give a surprise away"
  }

  position = plan.entries.find_where(entry => entry.event.id == seen.id)
    else panic("every event has an entry")
  if plan.entries[..position].last_where(it => it.cue() is some(cue) and start < cue.end)
      is some(earlier) {
    return "in story order it comes after “{earlier.event.name()}”"
  }

  if plan.entries[position..].first_where(it => it.cue() is some(cue) and cue.start < start)
      is some(later) {
    return "in story order it comes before “{later.event.name()}”"
  }

  "there's no silence then"
}
