// An editor that fits spoken descriptions into the silences of a film.
import icons { Icon }
import widgets/dialog
import widgets/toasts
import widgets/tooltips
import ./commands { handle_key, keep_undo_at_cursor }
import ./files { FilmActions }
import ./help { Help, Welcome }
import ./preview { Preview }
import ./project
import ./settings { FilmLength, Settings }
import ./summary { Summary }
import ./timeline { Timeline }
import ./voice { BrowserVoice, Voice }
import ./workbench { Workbench }

with Voice = BrowserVoice {}

view Page() {
  <div
    class="app"
    on.keydown={handle_key(event)}
    on.beforeinput={keep_undo_at_cursor(event)}
    on.focusout={project.end_burst()}
    // A field that's removed while it has the focus doesn't say that it was left.
    on.focusin={project.end_burst()}
  >
    <TopBar/>
    <Welcome/>
    <main>
      <Workbench/>
      <div class="side dark">
        <Preview/>
        <Settings/>
      </div>
      <Timeline><Summary/></Timeline>
    </main>
    <dialog.ConfirmDialog/>
    <toasts.ToastList/>
    <tooltips.Tooltips/>
  </div>
}

view TopBar() {
  <header class="top-bar">
    <h1><Icon name={icons.audio_lines}/>"Gap Fitter"</h1>
    <input
      class="film-title"
      aria-label="Film title"
      placeholder="Untitled film"
      value={project.film.title}
      on.input={project.change(it => it.title = copy value, burst: "title")}
    />
    <FilmLength/>
    <FilmActions/>
    <button
      class="ghost icon"
      aria-label="Undo"
      data-tip="Undo"
      disabled={not project.can_undo}
      on.click={project.undo_change()}
    >
      <Icon name={icons.undo_2}/>
    </button>
    <button
      class="ghost icon"
      aria-label="Redo"
      data-tip="Redo"
      disabled={not project.can_redo}
      on.click={project.redo_change()}
    >
      <Icon name={icons.redo_2}/>
    </button>
    <Help/>
  </header>
}
