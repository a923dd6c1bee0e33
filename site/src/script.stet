// The narrator's timed script.
import fields
import ./cues { Cue, Side, freeze_side, is_allowed }
import ./cut { are_in_turn, played_at, reached_at, spoken_at }
import ./film { Film, SceneChange }
import ./plan { Entry, Plan }
import ./playback { running_length, total_freeze }
import ./prompts { prompt_for }
import ./scenes { Scene, scene_at }
import ./spacing { tidy, words_in }
import ./timecode { show, show_length }

part proofs/script

pub data Line {
  key number: Int,
  // Where the narrator starts once the freezes have been cut in. The cue's times are the
  // original's.
  running_start: Int,
  cue: Cue,
  words: Text,
  // What the narrator hears just before they start.
  prompt: Text,
  // These are none in a film with no scene changes.
  scene: Scene?,
  side: Side?,
  // Whether it's the first line of its scene.
  has_heading: Bool,
}

pub Line is fields.Fields

// An event that the listener won't hear about.
pub data Omission { key id: Int, at: Int, name: Text, lacks: Int?, scene: Scene? }

pub data Script { lines: List<Line>, omissions: List<Omission> }

// The line has its own event's words, in the wording that there's time for.
spec fn is_line_for(film: Film, entry: Entry, line: Line) -> Bool {
  entry.outcome == :placed(line.cue)
    and line.scene == scene_at(film.scene_changes, entry.event.at)
    and line.side == freeze_side(film, entry.event, line.cue)
    and line.words == words_in(entry.event.text(line.cue.wording)).join(" ")
}

spec fn is_omission_for(entry: Entry, omission: Omission) -> Bool {
  omission.id == entry.event.id
    and omission.at == entry.event.at
    and omission.name == entry.event.name()
    and match entry.outcome {
      :placed(_) => false
      :left_out(shortfall) => omission.lacks == shortfall.lacks()
      :unwritten => omission.lacks is none
    }
}

// Each entry has just one line or one omission, and they're in the entries' order.
spec fn are_lines_for(film: Film, entries: [Entry], lines: [Line]) -> Bool {
  placed = entries.filter(entry => entry.outcome is :placed(_))
  lines.size == placed.size
    and every position, line in lines { is_line_for(film, placed[position], line) }
}

spec fn are_omissions_for(entries: [Entry], omissions: [Omission]) -> Bool {
  others = entries.filter(entry => entry.outcome is not :placed(_))
  omissions.size == others.size
    and every position, omission in omissions { is_omission_for(others[position], omission) }
}

spec fn are_timed(lines: [Line]) -> Bool {
  every position, line in lines {
    line.number == position + 1
      and line.running_start == line.cue.start + lines[..position].sum(it => it.cue.freeze)
  }
}

spec fn are_headed(lines: [Line]) -> Bool {
  every position, line in lines {
    line.has_heading == (line.scene != if position == 0 { none } else { lines[position - 1].scene })
  }
}

pub fn write_script(plan: Plan) -> Script {
  // Each entry of the plan is either a line or an omission, and the lines keep the plan's times.
  claim result.lines.size + result.omissions.size == plan.entries.size
  claim result.lines.map(line => line.cue) == plan.cues()
  claim are_lines_for(plan.film, plan.entries, result.lines) and are_timed(result.lines)
  claim are_headed(result.lines)
  claim are_omissions_for(plan.entries, result.omissions)

  var lines = List<Line>(), omissions = List<Omission>(), frozen_so_far = 0
  for done, entry in plan.entries {
    invariant are_lines_for(plan.film, plan.entries[..done], lines) and are_timed(lines)
    invariant are_headed(lines)
    invariant are_omissions_for(plan.entries[..done], omissions)
    invariant frozen_so_far == lines.sum(line => line.cue.freeze)

    event = entry.event
    scene = scene_at(plan.film.scene_changes, event.at)
    if entry.outcome is :placed(cue) {
      lines.push(Line {
        number: lines.size + 1,
        running_start: cue.start + frozen_so_far,
        cue,
        words: tidy(event.text(cue.wording)),
        prompt: prompt_for(plan.film, cue, lines.last()?.cue.end else 0),
        scene,
        side: freeze_side(plan.film, event, cue),
        has_heading: scene != lines.last()?.scene,
      })

      frozen_so_far += cue.freeze
    } else {
      lacks = if entry.outcome is :left_out(shortfall) { some(shortfall.lacks()) } else { none }
      omissions.push(Omission { id: event.id, at: event.at, name: event.name(), lacks, scene })
    }
  }

  Script { lines, omissions }
}

// What mustn't happen to a narrator who goes by the Start times, once the script's freezes have
// been cut into the film.
pub proof fn is_safe_to_read(plan: Plan, script: Script, position: Size, moment: Int) {
  require script == write_script(plan) and position < script.lines.size

  spec cues = script.lines.map(line => line.cue)
  spec event = plan.entries.filter(entry => entry.outcome is :placed(_))[position].event
  spec start = script.lines[position].running_start
  spec end = start + script.lines[position].cue.length()

  // No moment of a sound is played while they speak, and no freeze comes in the middle of one.
  claim every sound in plan.film.sounds {
    if sound.start <= moment < sound.end {
      not (start <= played_at(cues, moment) < end)
        and played_at(cues, moment) - played_at(cues, sound.start) == moment - sound.start
    }
  }

  // Where two sounds touch, the second is played as soon as the first is over.
  claim every first in plan.film.sounds {
    every second in plan.film.sounds {
      if first.end == moment and moment == second.start {
        played_at(cues, moment) == played_at(cues, moment - 1) + 1
      }
    }
  }

  // The picture has reached this event, if it's a surprise, and every surprise before it.
  claim if event.is_surprise { reached_at(cues, event.at) <= start }
  claim every surprise in plan.film.events {
    if surprise.is_surprise and surprise.at <= event.at { reached_at(cues, surprise.at) <= start }
  }

  // The listener has heard all of any sound that had begun by such a surprise.
  claim every surprise in plan.film.events {
    every sound in plan.film.sounds {
      if surprise.is_surprise
          and sound.start <= surprise.at <= event.at
          and sound.start <= moment < sound.end {
        played_at(cues, moment) < start
      }
    }
  }

  // When they start, the picture is at the time that was chosen, or else near the event.
  spec earliest = event.start_at else (event.at - plan.film.limits.early)
  spec latest = event.start_at else (event.at + event.lasts + plan.film.limits.late)
  claim reached_at(cues, earliest) <= start <= played_at(cues, latest)

  // They finish before any later line, and before the film does.
  claim every later in position + 1..script.lines.size { end <= script.lines[later].running_start }
  claim end <= played_at(cues, plan.film.length)

  follows_the_plan(plan, script.lines)
  cut.keeps_order(cues, position, moment)
  cut.keeps_order(cues, position, earliest)
  cut.keeps_order(cues, position, latest)
  cut.keeps_order(cues, position, plan.film.length)
  prove every surprise in plan.film.events {
    if surprise.at <= cues[position].start { reached_at(cues, surprise.at) <= start }
  } by {
    cut.keeps_order(cues, position, surprise.at)
  }

  // The freezes before a later line include this line's own, so the two can't overlap.
  prove every later in position + 1..cues.size { end <= script.lines[later].running_start } by {
    cut.speak_in_turn(cues, position, later)
  }

  // No cue ends at a join or inside a sound, so the film plays straight through both.
  cut.plays_straight_through(cues, moment - 1, moment)
  prove every sound in plan.film.sounds {
    if sound.start <= moment < sound.end {
      played_at(cues, moment) - played_at(cues, sound.start) == moment - sound.start
    }
  } by {
    cut.plays_straight_through(cues, sound.start, moment)
  }
}

// The running time at which a new scene appears, if each freeze is cut in where its note says.
spec fn appears_at(lines: [Line], change: SceneChange) -> Int {
  change.at + lines.sum(line => freeze_ahead_of(line, change))
}

spec fn freeze_ahead_of(line: Line, change: SceneChange) -> Int {
  is_ahead = line.cue.end < change.at or (line.cue.end == change.at and line.side == :before)
  if is_ahead { line.cue.freeze } else { 0 }
}

// In the cut film, no scene change comes between an event and any part of its line.
pub proof fn is_read_in_its_scene(plan: Plan, script: Script, position: Size, change: SceneChange) {
  require script == write_script(plan) and position < script.lines.size
  require plan.film.scene_changes.has(change)

  spec event = plan.entries.filter(entry => entry.outcome is :placed(_))[position].event
  spec line = script.lines[position]
  claim if change.at <= event.at {
    appears_at(script.lines, change) <= line.running_start
  } else {
    line.running_start + line.cue.length() <= appears_at(script.lines, change)
  }

  // A freeze is cut in ahead of the change just if its event comes before the change.
  follows_the_plan(plan, script.lines)
  splits_at_change(plan, script.lines, position, change)
  sums_freezes_ahead(script.lines, position, change)
  sums_freezes_ahead(script.lines, position + 1, change)
}

pub fn introduction(plan: Plan) -> Text {
  pace = "Read at {plan.film.pace.words_per_minute} words a minute."
  length = show(running_length(plan))
  if total_freeze(plan) == 0 { return "{pace} The film runs for {length}, with no freezes." }
  "{pace} The film runs for {length}, with {show_length(total_freeze(plan))} frozen. Start times include the freezes, and film times don't."
}

pub fn Line.freeze_note(self) -> Text {
  if @cue.freeze == 0 { return "" }
  note = "Freeze the picture at film time {show(@cue.end)} for {show_length(@cue.freeze)}"
  if @side is some(side) { "{note}, {side.name} the scene change" } else { note }
}

pub fn Line.heading(self) -> Text? {
  if not @has_heading { return none }
  @scene.map(scene => "{scene.name}, from film time {show(scene.start)}")
}

pub fn Omission.reason(self) -> Text {
  if @lacks is some(time) { "lacks {show_length(time)}" } else { "has no words yet" }
}
