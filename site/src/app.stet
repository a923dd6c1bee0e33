// An editor that fits spoken descriptions into the silences of a film.
import icons { Icon }
import widgets/toasts
import widgets/tooltips
import ./event_editor { EventEditor }
import ./event_list { EventList }
import ./project

view Page() {
  <div class="app">
    <TopBar/>
    <main>
      <div class="work"><EventsPanel/></div>
    </main>
    <toasts.ToastList/>
    <tooltips.Tooltips/>
  </div>
}

view TopBar() {
  <header class="top-bar">
    <h1><Icon name={icons.audio_lines}/>"Gap Fitter"</h1>
    <input
      class="film-title"
      aria-label="Film title"
      placeholder="Untitled film"
      value={project.film.title}
      on.input={project.change(it => it.title = copy value, burst: "title")}
    />
    <button
      class="ghost icon"
      aria-label="Undo"
      data-tip="Undo"
      disabled={not project.can_undo}
      on.click={project.undo_change()}
    >
      <Icon name={icons.undo_2}/>
    </button>
    <button
      class="ghost icon"
      aria-label="Redo"
      data-tip="Redo"
      disabled={not project.can_redo}
      on.click={project.redo_change()}
    >
      <Icon name={icons.redo_2}/>
    </button>
  </header>
}

view EventsPanel() {
  if project.selected is some(entry) {
    <div class="events-panel">
      <EventList/>
      <EventEditor key={entry.event.id} entry={entry}/>
    </div>
  } else {
    <div class="empty"><h2>"No events yet"</h2></div>
  }
}
