// Where the preview is, and whether it's playing.
import ./plan { Entry }
import ./playback { Playhead, frame_at, playhead_at, running_length }
import ./project

const milliseconds_per_tenth = 100

// A description is easier to judge after hearing what leads up to it.
const run_up = 20

var playhead = Playhead {}
pub var is_playing = false

pub live running_time = @playhead.running_time(project.plan)
pub live length = running_length(project.plan)
pub live frame = frame_at(project.plan, @running_time)

pub fn seek(time: Int) {
  @playhead = playhead_at(project.plan, time.clamp(0, @length))
}

pub fn seek_in_film(film_time: Int) { @playhead = Playhead { film_time } }

pub fn pause() { @is_playing = false }

pub fn play_or_pause() {
  if not @is_playing and @running_time == @length { seek(0) }
  @is_playing = not @is_playing
}

// Selects an event and shows its moment, unless that would interrupt the playing.
pub fn visit(entry: Entry) {
  project.select(entry.event.id)
  if not @is_playing { seek_in_film(entry.event.at) }
}

pub fn audition(entry: Entry) {
  start = if entry.outcome is :placed(cue) { cue.start } else { entry.event.at }
  seek_in_film(max(min(start, entry.event.at) - run_up, 0))
  @is_playing = true
}

// This goes by the clock and not by counting sleeps, since a busy or hidden tab wakes late.
task keep_time {
  run while @is_playing

  began = Clock.monotonic()
  var played = 0
  while @running_time < @length {
    await sleep(25ms)
    due = (Clock.monotonic() - began).ms() / milliseconds_per_tenth
    if due > played { seek(@running_time + due - played) }
    played = due
  }

  pause()
}
