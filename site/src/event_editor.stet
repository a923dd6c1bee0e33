// The form for the selected event. Each update is fitted as it's made.
import icons { Icon }
import widgets/toasts
import ./cues { time_needed }
import ./film { Event, Importance, Stay, Wording }
import ./plan { Entry }
import ./project { update_event }
import ./time_field { OptionalTimeField, TimeField }
import ./timecode { Time, show, show_length }
import ./verdict { Verdict }

pub view EventEditor(entry: Entry) {
  live id = entry.event.id

  <section class="editor" aria-label="Selected event">
    <div class="heading">
      <label>
        "Seen at"
        // Rounding this down could let a surprise out early.
        <TimeField time={entry.event.at} rounding={:later} on.set={project.move_event(@id, value)}/>
      </label>
      <SeenUntil event={entry.event}/>
      <StartAt event={entry.event}/>
      <div class="note">
        <label>
          "What happens"
          <input
            id="event-note"
            autocomplete="off"
            placeholder="A note for yourself"
            value={entry.event.note}
            on.input={update_event(@id, it => it.note = copy value, control: :focused)}
          />
        </label>
        <button
          class="ghost icon"
          aria-label="Delete event"
          data-tip="Delete event"
          on.click={project.remove_event(@id)}
        >
          <Icon name={icons.trash}/>
        </button>
      </div>
    </div>
    for wording in Wording.all { <WordingField entry={entry} wording={wording}/> }
    <Choices event={entry.event}/>
    <Verdict entry={entry}/>
  </section>
}

view SeenUntil(event: Event) {
  fn set_until(until: Time) {
    if until <= event.at {
      return toasts.show(
        "“Seen until” has to be later than “Seen at”, which is {show(event.at)}.",
        kind: :error,
      )
    }

    lasts = Stay.of(until - event.at) else return toasts.show(
      "“Seen until” can be at most a minute after “Seen at”, which is {show(event.at)}.",
      kind: :error,
    )

    update_event(event.id, it => it.lasts = lasts)
  }

  <label>
    "Seen until"
    <OptionalTimeField
      time={if event.lasts > 0 { event.until() } else { none }}
      rounding={:later}
      placeholder="Optional"
      on.set={set_until(value)}
      on.clear={update_event(event.id, it => it.lasts = 0)}
    />
  </label>
}

view StartAt(event: Event) {
  fn set_start(start: Time) {
    if not project.try_update(it => it.choose_start(event.id, start)) {
      toasts.show(
        "“Start at” can't be past the film's end, which is {show(project.film.length)}.",
        kind: :error,
      )
    }
  }

  <label>
    "Start at"
    <OptionalTimeField
      time={event.start_at}
      rounding={:later}
      placeholder="Optional"
      on.set={set_start(value)}
      on.clear={update_event(event.id, it => it.start_at = none)}
    />
  </label>
}

view WordingField(entry: Entry, wording: Wording) {
  live is_used = entry.outcome is :placed(cue) and cue.wording == wording

  fn write(text: Str) {
    update_event(entry.event.id, control: :focused, it => match wording {
      :long => it.long = text
      :short => it.short = text
    })
  }

  <div class="wording" class.used={@is_used}>
    <label>
      {wording.label}
      <textarea rows="1" value={entry.event.text(wording)} on.input={write(value)}></textarea>
    </label>
    if time_needed(project.film, entry.event, wording) is some(needed) {
      <small class="measure">
        if @is_used { <strong>"Spoken"</strong> " · " }
        "{entry.event.word_count(wording).with_noun("word", "words")} · {show_length(needed)}"
      </small>
    }
  </div>
}

view Choices(event: Event) {
  // In a checkbox's handler, `event` is the browser's.
  live id = event.id

  <div class="choices">
    <div class="segmented" role="group" aria-label="Importance">
      for importance in Importance.all {
        <button
          aria-pressed={event.importance == importance}
          on.click={update_event(@id, it => it.importance = importance)}
        >
          {importance.label}
        </button>
      }
    </div>
    <label data-tip="Nothing from this event on is described before it's seen">
      <input
        type="checkbox"
        checked={event.is_surprise}
        on.change={update_event(@id, it => it.is_surprise = checked)}
      />
      "Surprise"
    </label>
    <label data-tip="The picture may be held, if there's no other way to fit this in">
      <input
        type="checkbox"
        checked={event.may_freeze}
        on.change={update_event(@id, it => it.may_freeze = checked)}
      />
      "May freeze"
    </label>
  </div>
}
