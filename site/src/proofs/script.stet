// What the script's lines inherit from the plan.
part of script

proof fn follows_the_plan(plan: Plan, lines: [Line]) {
  require are_lines_for(plan.film, plan.entries, lines) and are_timed(lines)

  spec placed = plan.entries.filter(entry => entry.outcome is :placed(_))
  spec cues = lines.map(line => line.cue)
  claim are_in_turn(cues)
  claim every position in 0..lines.size {
    is_allowed(plan.film, placed[position].event, cues[position])
      and plan.film.events.has(placed[position].event)
  }

  claim every position in 0..lines.size {
    lines[position].running_start == spoken_at(cues, position)
  }
}
