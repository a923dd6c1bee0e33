// The narrator's pace, the limits that the fitting keeps to, and the film's length.
import icons { Icon }
import widgets/menus
import widgets/toasts
import ./project { change }
import ./time_field { TimeField }
import ./timecode { Time, show, show_length }

pub view Settings() {
  live pace = project.film.pace

  <div class="settings">
    <Slider
      label="Speaking rate"
      amount={@pace.words_per_minute}
      shown="{@pace.words_per_minute} words a minute"
      min="80"
      max="240"
      step="5"
      on.slide={change(film => film.pace.words_per_minute = value, burst: "rate")}
    />
    <menus.Popover popup_label="Limits">
      view label() { <Icon name={icons.sliders_horizontal}/> "Limits" }
      <Limits/>
    </menus.Popover>
  </div>
}

view Limits() {
  live limits = project.film.limits

  <div class="stack">
    <TimeSlider
      label="Start before an event by up to"
      time={@limits.early}
      on.slide={change(film => film.limits.early = value, burst: "early")}
    />
    <TimeSlider
      label="Start after an event by up to"
      time={@limits.late}
      on.slide={change(film => film.limits.late = value, burst: "late")}
    />
    <TimeSlider
      label="Freeze for a description by up to"
      time={@limits.longest_freeze}
      on.slide={change(film => film.limits.longest_freeze = value, burst: "freeze")}
    />
    <Slider
      label="Breath after each description"
      amount={project.film.pace.breath}
      shown={show_length(project.film.pace.breath)}
      min="0"
      max="10"
      on.slide={change(film => film.pace.breath = value, burst: "breath")}
    />
  </div>
}

view TimeSlider(label: Str, time: Int, on.slide: Int) {
  <Slider
    label={label}
    amount={time}
    shown={show_length(time)}
    min="0"
    max="100"
    step="5"
    on.slide={on.slide(value)}
  />
}

view Slider(label: Str, amount: Int, shown: Str, on.slide: Int, ...input) {
  <label class="slider">
    <span>{label}</span>
    <span class="amount">{shown}</span>
    <input
      type="range"
      aria-label={label}
      aria-valuetext={shown}
      ...
      value={amount}
      on.input={on.slide(value)}
      // A finger doesn't move the focus, so it has left the slider whenever it's lifted.
      on.pointerdown={if event.touch { project.end_burst() }}
    />
  </label>
}

pub view FilmLength() {
  fn set_length(length: Time) {
    needed = project.film.last_moment()
    if length < needed {
      last = if project.film.scene_changes.any(it => it.at == needed) {
        "a scene change"
      } else if project.film.events.any(it => it.start_at is some(start) and start == needed) {
        "a “Start at”"
      } else {
        "a sound or an event"
      }

      return toasts.show("The film has {last} as late as {show(needed)}.", kind: :error)
    }

    change(film => film.length = length, sets_length: true)
  }

  <label class="length">
    "Length"
    <TimeField time={project.film.length} rounding={:earlier} on.set={set_length(value)}/>
  </label>
}
