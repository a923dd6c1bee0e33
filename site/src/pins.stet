// The events on the timeline. Dragging one refits the film as it goes.
import icons { Icon }
import page
import ./edits
import ./film { Event }
import ./plan { Entry }
import ./player
import ./project
import ./scale { percent_of, time_at }
import ./timecode { longest_film, show, tenths_per_second }

// A hand that moves fewer pixels than this is clicking.
const least_drag = 4.0

// An event that lasts can lengthen the film as it's dragged. The drag keeps to the length and the
// width that the track had at first, or each move would carry it further.
data Grip { pointer: Int, client_x: F64, at: Int, length: Size, width: F64 }

pub view Pins() {
  <div class="pins">
    for event in project.film.events {
      if event.lasts > 0 { <StayBar event={event}/> }
    }
    // A pin would lose the pointer if it changed places with another, so they aren't in story
    // order.
    for entry in project.plan.entries.sorted_by(entry => entry.event.id) key entry.event.id {
      <Pin entry={entry}/>
    }
  </div>
}

// A bar from an event's pin to when it's last seen.
view StayBar(event: Event) {
  <span
    class="stay"
    class.selected={project.is_selected(event.id)}
    style.left="{percent_of(event.at, project.film.length)}%"
    style.width="{percent_of(event.lasts, project.film.length)}%"
  ></span>
}

view Pin(entry: Entry) {
  var grip: Grip? = none

  fn grab(pointer: PointerEvent) {
    if pointer.button != 0 { return }
    track = page.rect("#track") else return
    @grip = Grip {
      pointer: pointer.id,
      client_x: pointer.client_x,
      at: entry.event.at,
      length: project.film.length,
      width: track.width,
    }

    // Selecting replaces the editor, so a time that's being typed there has to be entered first. A
    // finger doesn't move the focus by itself.
    Window.focus("pin-{entry.event.id}")
  }

  fn drag(pointer: PointerEvent) {
    held = @grip else return
    distance = pointer.client_x - held.client_x
    if pointer.id != held.pointer { return }
    if distance.abs() < least_drag and not project.is_moving { return }

    fraction = percent_of(held.at, held.length) / 100.0 + distance / held.width
    at = min(time_at(fraction, held.length), longest_film - entry.event.lasts)
    project.select(entry.event.id)
    project.show_move(entry.event.id, at)
  }

  fn let_go(is_kept: Bool) {
    if replace(edit @grip, none) is none { return }
    if is_kept { project.keep_move() } else { project.cancel_move() }
  }

  // During a drag, that's the latest edit, so it's all that Undo takes back.
  fn press(key: KeyEvent) {
    if project.is_moving and edits.direction_of(key) == :undo {
      edits.keep_key(key)
      return let_go(false)
    }

    if key.key == "Escape" { let_go(false) } else { nudge(key) }
  }

  fn nudge(key: KeyEvent) {
    direction = match key.key {
      "ArrowLeft" => -1
      "ArrowRight" => 1
      else => return
    }

    key.prevent_default()
    key.stop_propagation()
    step = if key.shift { tenths_per_second } else { 1 }

    // A key that's held down would otherwise lengthen the film without end, with a warning each
    // time.
    latest = project.film.length - (if key.repeat { entry.event.lasts } else { 0 })
    at = (entry.event.at + direction * step).clamp(0, latest)
    project.move_event(entry.event.id, at, control: :focused)
  }

  <button
    id="pin-{entry.event.id}"
    class="plain pin {entry.event.importance.name}"
    class.placed={entry.outcome is :placed(_)}
    class.lacking={entry.outcome is :left_out(_)}
    aria-label="{entry.event.name()} at {show(entry.event.at)}"
    aria-current={project.is_selected(entry.event.id)}
    tabindex={if project.is_selected(entry.event.id) { 0 } else { -1 }}
    style.left="{percent_of(entry.event.at, project.film.length)}%"
    on.click={player.visit(entry)}
    on.pointerdown={grab(event)}
    on.pointermove={drag(event)}
    on.pointerup={let_go(true)}
    on.pointercancel={let_go(false)}
    on.keydown={press(event)}
  >
    match entry.outcome {
      :placed(_) => <Icon name={if entry.event.is_surprise { icons.zap } else { icons.eye }}/>
      :left_out(_) => <Icon name={icons.x}/>
      :unwritten => <Icon name={icons.pencil}/>
    }
  </button>
}
