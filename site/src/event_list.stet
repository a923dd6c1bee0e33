// The events in story order, each with what became of it.
import icons { Icon }
import ./plan { Entry, Outcome }
import ./player
import ./project
import ./timecode { show, show_length }

pub view EventList() {
  // An event can be selected from the timeline or by a key, while its row is out of sight.
  task reveal_selected {
    restart on project.selected?.event.id

    // In the stacked layout this would scroll the whole page, perhaps in the middle of a drag.
    if Window.matches_media("(width < 62rem)") { return }
    await next_draw()
    if project.selected is some(entry) { Window.scroll_into_view("event-{entry.event.id}") }
  }

  <ol class="events" aria-label="Events in story order">
    for entry in project.plan.entries key entry.event.id { <EventRow entry={entry}/> }
  </ol>
}

view EventRow(entry: Entry) {
  event = entry.event

  <li id="event-{event.id}">
    <button
      class="plain event-row"
      aria-current={project.is_selected(event.id)}
      on.click={player.visit(entry)}
    >
      <span class="event-name">{event.name()}</span>
      <span class="event-facts">
        "{show(event.at)}"
        if event.lasts > 0 { " to {show(event.until())}" }
        " · {event.importance.label}"
        if event.is_surprise { " · Surprise" }
        if event.start_at is some(start) { " · Start at {show(start)}" }
      </span>
      <OutcomeBadge outcome={entry.outcome}/>
    </button>
  </li>
}

view OutcomeBadge(outcome: Outcome) {
  match outcome {
    :placed(cue) if cue.freeze > 0 => {
      <span class="badge frozen">
        <Icon name={icons.snowflake}/>"Freeze {show_length(cue.freeze)}"
      </span>
    }
    :placed(cue) => <span class="badge placed">
      if cue.wording == :long { "Long" } else { "Short" }
    </span>
    :left_out(shortfall) => <span class="badge danger">
      "Lacks {show_length(shortfall.lacks())}"
    </span>
    :unwritten => <span class="badge">"No words yet"</span>
  }
}
