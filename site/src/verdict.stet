// Says where an event's description went, or why it didn't fit and what would help.
import icons { Icon }
import ./cues { Cue }
import ./film { Event, Film }
import ./plan { Entry, Plan }
import ./player
import ./project
import ./reasons { Clash, Reason, find_reason }
import ./shortfall { Shortfall }
import ./timecode { show, show_length }

pub view Verdict(entry: Entry) {
  <div
    class="verdict"
    class.lacking={entry.outcome is :left_out(_)}
    class.fits={entry.outcome is :placed(_)}
    role="status"
  >
    match entry.outcome {
      :placed(cue) => {
        <Placed event={entry.event} cue={cue}/>
        <button class="small" on.click={player.audition(entry)}>
          <Icon name={icons.play}/>"Play it in context"
        </button>
      }
      :left_out(shortfall) => <LeftOut event={entry.event} shortfall={shortfall}/>
      :unwritten => {
        <strong>"No words yet"</strong>
        <p>
          "Write what a listener needs to know. A short wording gives a tight silence a second chance."
        </p>
      }
    }
  </div>
}

view Placed(event: Event, cue: Cue) {
  <strong>"The {cue.wording.name} wording fits"</strong>
  <p>
    "It starts at {show(cue.start)}, {distance_in_words(event, cue.start)}."
    if cue.freeze > 0 {
      " The picture freezes at {show(cue.end)} for {show_length(cue.freeze)}, to let it finish."
    }
  </p>
}

fn distance_in_words(event: Event, start: Int) -> Text {
  distance = start - event.at
  if distance == 0 { return "right on the event" }
  moment = if event.lasts > 0 { "the event is first seen" } else { "the event" }
  "{show_length(distance.abs())} {if distance < 0 { "before" } else { "after" }} {moment}"
}

view LeftOut(event: Event, shortfall: Shortfall) {
  live would_freeze_help = not event.may_freeze
    and shortfall.room is not none
    and shortfall.lacks() <= project.film.limits.longest_freeze

  fn allow_freeze() { project.update_event(event.id, it => it.may_freeze = true) }

  <strong>"It doesn't fit, and lacks {show_length(shortfall.lacks())}"</strong>
  <div class="gauge" aria-hidden="true">
    <span style.width="{100 * shortfall.available() / shortfall.needed}%"></span>
  </div>
  <p>{explanation(project.plan, event, shortfall)}</p>
  if @would_freeze_help {
    <button class="small" on.click={allow_freeze()}>
      <Icon name={icons.snowflake}/>"Allow a freeze"
    </button>
  }
}

pub fn explanation(plan: Plan, event: Event, shortfall: Shortfall) -> Text {
  reason = find_reason(plan, event, shortfall)
  sentences = [
    "The {shortfall.wording.name} wording needs {show_length(shortfall.needed)}.",
    reason_in_words(plan.film, event, shortfall, reason),
  ] + advice_in_words(plan.film, event, shortfall, reason)
  sentences.join(" ")
}

fn reason_in_words(film: Film, event: Event, shortfall: Shortfall, reason: Reason) -> Text {
  opening = event.start_at.map(start => "You chose {show(start)}, but") else "Near the event,"
  in_scene = if film.scene_changes.is_empty() { "" } else { " in its scene" }
  match reason {
    :out_of_order(clash) => "{opening} it would be out of story order: {clash_in_words(clash)}."
    :too_little_silence(room) => {
      silence = match event.start_at {
        some(start) => "You chose {show(start)}. From then, the free silence{in_scene} is {show_length(room.length())}"
        none => "The longest free silence near the event{in_scene} is {show_length(room.length())}, at {show(room.start)}"
      }

      if shortfall.freeze == 0 { return "{silence}." }
      "{silence}, and a freeze can add {show_length(shortfall.freeze)}."
    }
    :no_silence_near => "No silence is free near the event{in_scene}."
    :outside_scene => "{opening} that's outside the event's scene."
    :ahead_of_surprise(held_until) =>
      "{opening} starting before {show(held_until)} could give a surprise away."
    :still_speaking(other) => "{opening} in story order it comes after “{other.name()}”."
    :no_silence_then => "{opening} there's no silence then."
  }
}

fn clash_in_words(clash: Clash) -> Text {
  turn = if clash.comes_first { "first" } else { "later" }
  "“{clash.other.name()}” comes {turn} in the story and starts at {show(clash.start)}"
}

fn advice_in_words(film: Film, event: Event, shortfall: Shortfall, reason: Reason) -> List<Text> {
  var advice = List<Text>()
  if reason is :out_of_order(_) {
    advice.push("Try changing a time or an importance.")
  } else {
    words = film.pace.words_within(shortfall.available())
    if words > 0 {
      advice.push("There's time for {words.with_noun("word", "words")}.")
    }

    if shortfall.is_crowded_out {
      advice.push("It would fit but for the descriptions around it, so try shortening those.")
      if event.start_at is not none { advice.push("Or choose another time.") }
    }
  }

  if shortfall.is_scene_in_the_way { advice.push("A scene change is in the way.") }
  advice
}
