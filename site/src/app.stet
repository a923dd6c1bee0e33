// An editor that fits spoken descriptions into the silences of a film.
import icons { Icon }
import widgets/toasts
import widgets/tooltips
import ./event_editor { EventEditor }
import ./event_list { EventList }
import ./player
import ./preview { Preview }
import ./project
import ./summary { Summary }
import ./timecode
import ./timeline { Timeline }

view Page() {
  <div class="app">
    <TopBar/>
    <main>
      <div class="work">
        <div class="work-bar">
          <button class="primary" on.click={mark_event()}>
            <Icon name={icons.map_pin_plus}/>"Mark event at {timecode.show(player.frame.film_time)}"
          </button>
        </div>
        <EventsPanel/>
      </div>
      <div class="side dark"><Preview/></div>
      <Timeline><Summary/></Timeline>
    </main>
    <toasts.ToastList/>
    <tooltips.Tooltips/>
  </div>
}

// The preview stops, since the volunteer is about to write.
fn mark_event() {
  player.pause()
  project.add_event(player.frame.film_time)
  Window.focus("event-note")
}

view TopBar() {
  <header class="top-bar">
    <h1><Icon name={icons.audio_lines}/>"Gap Fitter"</h1>
    <input
      class="film-title"
      aria-label="Film title"
      placeholder="Untitled film"
      value={project.film.title}
      on.input={project.change(it => it.title = copy value, burst: "title")}
    />
    <button
      class="ghost icon"
      aria-label="Undo"
      data-tip="Undo"
      disabled={not project.can_undo}
      on.click={project.undo_change()}
    >
      <Icon name={icons.undo_2}/>
    </button>
    <button
      class="ghost icon"
      aria-label="Redo"
      data-tip="Redo"
      disabled={not project.can_redo}
      on.click={project.redo_change()}
    >
      <Icon name={icons.redo_2}/>
    </button>
  </header>
}

view EventsPanel() {
  if project.selected is some(entry) {
    <div class="events-panel">
      <EventList/>
      <EventEditor key={entry.event.id} entry={entry}/>
    </div>
  } else {
    <div class="empty">
      <Icon name={icons.eye}/>
      <h2>"No events yet"</h2>
      <p>"Move the preview to a moment that a blind viewer would miss, and mark an event there."</p>
    </div>
  }
}
