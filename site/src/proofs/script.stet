// What the script's lines inherit from the plan.
part of script

proof fn follows_the_plan(plan: Plan, lines: [Line]) {
  require are_lines_for(plan.film, plan.entries, lines) and are_timed(lines)

  spec placed = plan.entries.filter(entry => entry.outcome is :placed(_))
  spec cues = lines.map(line => line.cue)
  claim are_in_turn(cues)
  claim every position in 0..lines.size {
    is_allowed(plan.film, placed[position].event, cues[position])
      and plan.film.events.has(placed[position].event)
  }

  claim every position in 0..lines.size {
    lines[position].running_start == spoken_at(cues, position)
  }
}

proof fn splits_at_change(plan: Plan, lines: [Line], position: Size, change: SceneChange) {
  require are_lines_for(plan.film, plan.entries, lines)
    and are_timed(lines)
    and position < lines.size
  require plan.film.scene_changes.has(change)

  spec placed = plan.entries.filter(entry => entry.outcome is :placed(_))
  claim if change.at <= placed[position].event.at {
    every line in lines[position..] { freeze_ahead_of(line, change) == 0 }
  } else {
    every line in lines[..position + 1] { freeze_ahead_of(line, change) == line.cue.freeze }
  }

  follows_the_plan(plan, lines)
}

proof fn sums_freezes_ahead(lines: [Line], count: Size, change: SceneChange) {
  require count <= lines.size and every line in lines { line.cue.freeze >= 0 }

  spec ahead = lines.sum(line => freeze_ahead_of(line, change))
  spec so_far = lines[..count].sum(line => line.cue.freeze)
  claim if every line in lines[count..] { freeze_ahead_of(line, change) == 0 } { ahead <= so_far }
  claim if every line in lines[..count] { freeze_ahead_of(line, change) == line.cue.freeze } {
    ahead >= so_far
  }
}
