// The narrator's pace, the limits that the fitting keeps to, and the film's length.
import icons { Icon }
import widgets/menus
import widgets/toasts
import ./edits
import ./film { Film }
import ./project { update }
import ./time_field { TimeField }
import ./timecode { Time, show, show_length }

table Setting | label: Str                          | least: Int | most: Int | step: Int {
  rate        | "Speaking rate"                     | 80         | 240       | 5
  early       | "Start before an event by up to"    | 0          | 100       | 5
  late        | "Start after an event by up to"     | 0          | 100       | 5
  freeze      | "Freeze for a description by up to" | 0          | 100       | 5
  breath      | "Breath after each description"     | 0          | 10        | 1
}

fn Setting.amount_in(self, film: Film) -> Int {
  match self {
    :rate => film.pace.words_per_minute
    :early => film.limits.early
    :late => film.limits.late
    :freeze => film.limits.longest_freeze
    :breath => film.pace.breath
  }
}

fn Setting.set_in(self, edit film: Film, amount: Int) {
  match self {
    :rate => film.pace.words_per_minute = amount
    :early => film.limits.early = amount
    :late => film.limits.late = amount
    :freeze => film.limits.longest_freeze = amount
    :breath => film.pace.breath = amount
  }
}

pub view Settings() {
  <div class="settings">
    <Slider setting={:rate}/>
    <menus.Popover popup_label="Limits">
      view label() { <Icon name={icons.sliders_horizontal}/> "Limits" }
      <div class="stack">
        for setting in [Setting.early, :late, :freeze, :breath] { <Slider setting={setting}/> }
      </div>
    </menus.Popover>
  </div>
}

view Slider(setting: Setting) {
  live amount = setting.amount_in(project.film)
  live shown = if setting == :rate { "{@amount} words a minute" } else { show_length(@amount) }

  <label class="slider">
    <span>{setting.label}</span>
    <span class="amount">{@shown}</span>
    <input
      type="range"
      aria-label={setting.label}
      aria-valuetext={@shown}
      min={setting.least}
      max={setting.most}
      step={setting.step}
      value={@amount}
      on.input={update(film => setting.set_in(edit film, value), control: :slider(setting.name))}
      on.pointerdown={edits.press_slider(event)}
    />
  </label>
}

pub view FilmLength() {
  fn set_length(length: Time) {
    needed = project.film.last_moment()
    if length < needed {
      last = if project.film.scene_changes.any(it => it.at == needed) {
        "a scene change"
      } else if project.film.events.any(it => it.start_at is some(start) and start == needed) {
        "a “Start at”"
      } else {
        "a sound or an event"
      }

      return toasts.show("The film has {last} as late as {show(needed)}.", kind: :error)
    }

    update(film => film.length = length, sets_length: true)
  }

  <label class="length">
    "Length"
    <TimeField time={project.film.length} rounding={:earlier} on.set={set_length(value)}/>
  </label>
}
