// Says where an event's description went, or why it didn't fit and what would help.
import icons { Icon }
import ./cues { Cue }
import ./film { Event }
import ./plan { Entry }
import ./player
import ./project
import ./shortfall { Shortfall }
import ./timecode { show, show_length }

pub view Verdict(entry: Entry) {
  <div
    class="verdict"
    class.lacking={entry.outcome is :left_out(_)}
    class.fits={entry.outcome is :placed(_)}
    role="status"
  >
    match entry.outcome {
      :placed(cue) => {
        <Placed seen={entry.event} cue={cue}/>
        <button class="small" on.click={player.audition(entry)}>
          <Icon name={icons.play}/>"Play it in context"
        </button>
      }
      :left_out(shortfall) => <LeftOut seen={entry.event} shortfall={shortfall}/>
      :unwritten => {
        <strong>"No words yet"</strong>
        <p>
          "Write what a listener needs to know. A short wording gives a tight silence a second chance."
        </p>
      }
    }
  </div>
}

view Placed(seen: Event, cue: Cue) {
  <strong>"The {cue.wording.name} wording fits"</strong>
  <p>
    "It starts at {show(cue.start)}, {distance_in_words(seen, cue.start)}."
    if cue.freeze > 0 {
      " The picture freezes at {show(cue.end)} for {show_length(cue.freeze)}, to let it finish."
    }
  </p>
}

fn distance_in_words(seen: Event, start: Int) -> Text {
  distance = start - seen.at
  if distance == 0 { return "right on the event" }
  moment = if seen.lasts > 0 { "the event is first seen" } else { "the event" }
  "{show_length(distance.abs())} {if distance < 0 { "before" } else { "after" }} {moment}"
}

view LeftOut(seen: Event, shortfall: Shortfall) {
  live words_that_fit = project.film.pace.words_within(shortfall.available())
  live has_scenes = not project.film.scene_changes.is_empty()
  live would_freeze_help = not seen.may_freeze
    and shortfall.room is not none
    and shortfall.lacks() <= project.film.limits.longest_freeze

  <strong>"It doesn't fit, and lacks {show_length(shortfall.lacks())}"</strong>
  <div class="gauge" aria-hidden="true">
    <span style.width="{100 * shortfall.available() / shortfall.needed}%"></span>
  </div>
  <p>
    "The {shortfall.wording.name} wording needs {show_length(shortfall.needed)}. {room_in_words(shortfall, @has_scenes)}"
    if @words_that_fit > 0 {
      " There's time for {@words_that_fit.with_noun("word", "words")}."
    }
    if shortfall.is_crowded_out {
      " It would fit but for the descriptions around it, so try shortening those."
    }
    if shortfall.is_scene_in_the_way { " A scene change is in the way." }
  </p>
  if @would_freeze_help {
    <button class="small" on.click={project.change_event(seen.id, it => it.may_freeze = true)}>
      <Icon name={icons.snowflake}/>"Allow a freeze"
    </button>
  }
}

fn room_in_words(shortfall: Shortfall, has_scenes: Bool) -> Text {
  nearby = if has_scenes { "near the event in its scene" } else { "near the event" }
  room = shortfall.room else return "No silence is free {nearby}."
  silence =
    "The longest free silence {nearby} is {show_length(room.length())}, at {show(room.start)}"
  if shortfall.freeze == 0 { return "{silence}." }
  "{silence}, and a freeze can add {show_length(shortfall.freeze)}."
}
