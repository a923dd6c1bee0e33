// The film from left to right: its events, their descriptions, and the soundtrack that they avoid.
import icons { Icon }
import page
import ./cues { Cue, freeze_side, reach_of }
import ./film { Event }
import ./pins { Pins }
import ./plan { Entry }
import ./player
import ./project
import ./scale { percent_of, tick_step, time_at }
import ./scenes { scene_at, scene_span }
import ./timecode { show, show_length, show_whole }

const closest_view = 100
const narrow_window = 700

// How much of the film fits across the window, if the film is that long.
var zoom = if Window.size().0 < narrow_window { 300 } else { 900 }
live in_view = min(@zoom, max(project.film.length, 1))

pub view Timeline(children: view()) {
  live has_scenes = not project.film.scene_changes.is_empty()

  <section class="timeline dark" class.has-scenes={@has_scenes} aria-label="Timeline">
    <div class="bar">
      children()
      <ZoomButtons/>
    </div>
    <div class="lane-names" aria-hidden="true">
      <span>"Events"</span>
      <span>"Narration"</span>
      <span>"Soundtrack"</span>
      if @has_scenes { <span>"Scenes"</span> }
    </div>
    <div id="scroller" class="scroller">
      <div
        id="track"
        class="track"
        style.width="{max(100.0, 100.0 * F64(project.film.length) / F64(@in_view))}%"
      >
        <Ruler/>
        if project.selected is some(entry) {
          match entry.event.start_at {
            some(start) => <div class="chosen-start" style.left="{across(start)}%"></div>
            none => <ReachBand event={entry.event}/>
          }
        }
        <Pins/>
        <Threads/>
        <NarrationLane/>
        <SoundLane/>
        if @has_scenes { <SceneLane/> }
        <div
          id="playhead"
          class="playhead"
          class.moving={player.is_playing}
          style.left="{across(player.frame.film_time)}%"
        ></div>
      </div>
    </div>
  </section>
}

fn across(time: Int) -> F64 { percent_of(time, project.film.length) }

view ZoomButtons() {
  <button
    class="ghost icon small"
    aria-label="Zoom out"
    data-tip="Zoom out"
    disabled={@in_view >= project.film.length}
    on.click={@zoom = @in_view * 2}
  >
    <Icon name={icons.zoom_out}/>
  </button>
  <button
    class="ghost icon small"
    aria-label="Zoom in"
    data-tip="Zoom in"
    disabled={@in_view <= closest_view}
    on.click={@zoom = max(@in_view.ceil_div(2), closest_view)}
  >
    <Icon name={icons.zoom_in}/>
  </button>
}

task follow_playhead {
  run while @in_view < project.film.length
  restart on player.frame.film_time, @in_view

  await next_draw()
  window = page.rect("#scroller") else return
  track = page.rect("#track") else return
  offset = track.width * across(player.frame.film_time) / 100.0
  if window.x <= track.x + offset <= window.x + window.width { return }
  Window.scroll("scroller", (offset - window.width / 5.0).to_int_clamped(0, 1 << 30), 0)
}

view Ruler() {
  var is_scrubbing = false

  fn scrub(pointer: PointerEvent) {
    if @is_scrubbing {
      player.seek_in_film(time_at(pointer.x / pointer.width, project.film.length))
    }
  }

  <div
    class="ruler"
    aria-hidden="true"
    on.pointerdown={
      @is_scrubbing = event.button == 0
      scrub(event)
    }
    on.pointermove={scrub(event)}
    on.pointerup={@is_scrubbing = false}
    on.pointercancel={@is_scrubbing = false}
  >
    for time in 0..project.film.length by tick_step(@in_view) {
      <span class="tick" style.left="{across(time)}%">{show_whole(time)}</span>
    }
  </div>
}

// Shades the times at which the selected event's description may start.
view ReachBand(event: Event) {
  reach = reach_of(project.film, event).within(scene_span(project.film.scene_changes, event.at))

  if reach.earliest > reach.latest { return }

  <div
    class="reach"
    style.left="{across(reach.earliest)}%"
    style.width="{across(min(reach.latest, project.film.length) - reach.earliest)}%"
  ></div>
}

// A line from each event to the start of its description.
view Threads() {
  <svg class="threads" viewBox="0 0 100 10" preserveAspectRatio="none" aria-hidden="true">
    for entry in project.plan.entries key entry.event.id {
      :placed(cue) = entry.outcome else continue
      (from, to) = (across(entry.event.at), across(cue.start))
      <path d="M {from} 0 C {from} 6 {to} 4 {to} 10"/>
    }
  </svg>
}

view NarrationLane() {
  <div class="lane narration-lane">
    for entry in project.plan.entries key entry.event.id {
      if entry.outcome is :placed(cue) { <CueBlock entry={entry} cue={cue}/> }
    }
  </div>
}

// The list of events does the same job for the keyboard, so these aren't stops for the Tab key.
view CueBlock(entry: Entry, cue: Cue) {
  words = entry.event.text(cue.wording)

  <button
    class="plain block cue"
    tabindex="-1"
    aria-current={project.is_selected(entry.event.id)}
    data-tip="{show(cue.start)} {words}"
    style.left="{across(cue.start)}%"
    style.width="{across(cue.end - cue.start)}%"
    on.click={player.visit(entry)}
  >
    <span>{words}</span>
  </button>
  if cue.freeze > 0 {
    <span
      class="freeze"
      class.before-change={freeze_side(project.film, entry.event, cue) == :before}
      style.left="{across(cue.end)}%"
    >
      <span><Icon name={icons.snowflake}/>{show_length(cue.freeze)}</span>
    </span>
  }
}

view SoundLane() {
  <div class="lane">
    for sound in project.film.sounds {
      <div
        class="block sound {sound.kind.name}"
        data-tip="{show(sound.start)} {sound.caption()}"
        style.left="{across(sound.start)}%"
        style.width="{across(sound.end - sound.start)}%"
      >
        <span>{sound.caption()}</span>
      </div>
    }
  </div>
}

// Each scene's name, and a line through all the rows where it begins.
view SceneLane() {
  live changes = project.film.scene_changes
  live starts = [0] + @changes.map(change => Int(change.at)).filter(at => at > 0).sorted()

  <div class="lane">
    for position, start in @starts key start {
      scene = scene_at(@changes, start) else continue
      end = @starts.get(position + 1) else project.film.length
      <span
        class="scene"
        data-tip="{show(start)} {scene.name}"
        style.left="{across(start)}%"
        style.width="{across(end - start)}%"
      >
        <span>{scene.name}</span>
      </span>
    }
  </div>
  for change in @changes {
    <div class="scene-change" style.left="{across(change.at)}%"></div>
  }
}
