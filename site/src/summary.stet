// How the whole film stands.
import ./playback { total_freeze }
import ./project
import ./timecode { show_length }

pub view Summary() {
  live entries = project.plan.entries
  live left_out = @entries.count(entry => entry.outcome is :left_out(_))
  live unwritten = @entries.count(entry => entry.outcome is :unwritten)
  live frozen = total_freeze(project.plan)

  <ul class="summary" aria-label="Summary">
    <li class="placed">"{project.plan.cues().size} of {@entries.size} placed"</li>
    if @left_out > 0 { <li class="lacking">"{@left_out} not fitting"</li> }
    if @unwritten > 0 { <li>"{@unwritten} still to write"</li> }
    if @frozen > 0 { <li class="frozen">"{show_length(@frozen)} frozen"</li> }
  </ul>
}
