// Says where an event's description went, or why it didn't fit and what would help.
import icons { Icon }
import ./cues { Cue, held_back_until }
import ./film { Event }
import ./plan { Entry, Plan }
import ./player
import ./project
import ./scenes { scene_span }
import ./shortfall { Shortfall }
import ./story_order { Clash, find_clash }
import ./timecode { show, show_length }

pub view Verdict(entry: Entry) {
  <div
    class="verdict"
    class.lacking={entry.outcome is :left_out(_)}
    class.fits={entry.outcome is :placed(_)}
    role="status"
  >
    match entry.outcome {
      :placed(cue) => {
        <Placed seen={entry.event} cue={cue}/>
        <button class="small" on.click={player.audition(entry)}>
          <Icon name={icons.play}/>"Play it in context"
        </button>
      }
      :left_out(shortfall) => <LeftOut seen={entry.event} shortfall={shortfall}/>
      :unwritten => {
        <strong>"No words yet"</strong>
        <p>
          "Write what a listener needs to know. A short wording gives a tight silence a second chance."
        </p>
      }
    }
  </div>
}

view Placed(seen: Event, cue: Cue) {
  <strong>"The {cue.wording.name} wording fits"</strong>
  <p>
    "It starts at {show(cue.start)}, {distance_in_words(seen, cue.start)}."
    if cue.freeze > 0 {
      " The picture freezes at {show(cue.end)} for {show_length(cue.freeze)}, to let it finish."
    }
  </p>
}

fn distance_in_words(seen: Event, start: Int) -> Text {
  distance = start - seen.at
  if distance == 0 { return "right on the event" }
  moment = if seen.lasts > 0 { "the event is first seen" } else { "the event" }
  "{show_length(distance.abs())} {if distance < 0 { "before" } else { "after" }} {moment}"
}

view LeftOut(seen: Event, shortfall: Shortfall) {
  live would_freeze_help = not seen.may_freeze
    and shortfall.room is not none
    and shortfall.lacks() <= project.film.limits.longest_freeze

  <strong>"It doesn't fit, and lacks {show_length(shortfall.lacks())}"</strong>
  <div class="gauge" aria-hidden="true">
    <span style.width="{100 * shortfall.available() / shortfall.needed}%"></span>
  </div>
  <p>{explanation(project.plan, seen, shortfall)}</p>
  if @would_freeze_help {
    <button class="small" on.click={project.change_event(seen.id, it => it.may_freeze = true)}>
      <Icon name={icons.snowflake}/>"Allow a freeze"
    </button>
  }
}

fn explanation(plan: Plan, seen: Event, shortfall: Shortfall) -> Text {
  needs = "The {shortfall.wording.name} wording needs {show_length(shortfall.needed)}."
  reason = if find_clash(plan, position_of(plan, seen)) is some(clash) {
    clash_in_words(seen, clash)
  } else {
    "{room_in_words(plan, seen, shortfall)}{cuts_in_words(plan, seen, shortfall)}"
  }

  scene = if shortfall.is_scene_in_the_way { " A scene change is in the way." } else { "" }
  "{needs} {reason}{scene}"
}

fn position_of(plan: Plan, seen: Event) -> Size {
  plan.entries.find_where(entry => entry.event.id == seen.id) else panic("every event has an entry")
}

fn clash_in_words(seen: Event, clash: Clash) -> Text {
  opening = seen.start_at.map(start => "You chose {show(start)}, but") else "Near the event,"
  turn = if clash.comes_first { "first" } else { "later" }
  other = "“{clash.other.name()}” comes {turn} in the story and starts at {show(clash.start)}"
  "{opening} it would be out of story order: {other}. Try changing a time or an importance."
}

fn cuts_in_words(plan: Plan, seen: Event, shortfall: Shortfall) -> Text {
  var text = ""
  words_that_fit = plan.film.pace.words_within(shortfall.available())
  if words_that_fit > 0 {
    text.add(" There's time for {words_that_fit.with_noun("word", "words")}.")
  }

  if shortfall.is_crowded_out {
    text.add(" It would fit but for the descriptions around it, so try shortening those.")
    if seen.start_at is not none { text.add(" Or choose another time.") }
  }

  text
}

fn room_in_words(plan: Plan, seen: Event, shortfall: Shortfall) -> Text {
  in_scene = if plan.film.scene_changes.is_empty() { "" } else { " in its scene" }
  silence = match (seen.start_at, shortfall.room) {
    (none, none) => "No silence is free near the event{in_scene}"
    (none, some(room)) => "The longest free silence near the event{in_scene} is {show_length(room.length())}, at {show(room.start)}"
    (some(start), none) => "You chose {show(start)}, but {obstacle_in_words(plan, seen, start)}"
    (some(start), some(room)) => "You chose {show(start)}. From then, the free silence{in_scene} is {show_length(room.length())}"
  }

  if shortfall.freeze == 0 { return "{silence}." }
  "{silence}, and a freeze can add {show_length(shortfall.freeze)}."
}

// Why no wording, however short, could start at a chosen time that isn't out of story order.
fn obstacle_in_words(plan: Plan, seen: Event, start: Int) -> Text {
  scene = scene_span(plan.film.scene_changes, seen.at)
  if not (scene.start <= start <= scene.end) { return "that's outside the event's scene" }

  held_until = held_back_until(plan.film, seen)
  if start < held_until {
    return "starting before {show(held_until)} could give a surprise away"
  }

  earlier = plan.entries[..position_of(plan, seen)]
  if earlier.last_where(it => it.cue() is some(cue) and cue.start <= start < cue.end)
      is some(speaking) {
    return "in story order it comes after “{speaking.event.name()}”"
  }

  "there's no silence then"
}
