// An editor that fits spoken descriptions into the silences of a film.
import icons { Icon }
import widgets/dialog
import widgets/toasts
import widgets/tooltips
import ./commands { handle_key }
import ./edits { EditScope }
import ./files { FilmActions }
import ./help { Help, Welcome }
import ./preview { Preview }
import ./project
import ./settings { FilmLength, Settings }
import ./summary { Summary }
import ./timeline { Timeline }
import ./voice { BrowserVoice, Voice }
import ./workbench { Workbench }

with Voice = BrowserVoice {}

view Page() {
  <EditScope class="app" on.keydown={handle_key(event)}>
    <TopBar/>
    <Welcome/>
    <main>
      <Workbench/>
      <div class="side dark">
        <Preview/>
        <Settings/>
      </div>
      <Timeline><Summary/></Timeline>
    </main>
    <dialog.ConfirmDialog/>
    <toasts.ToastList/>
    <tooltips.Tooltips/>
  </EditScope>
}

view TopBar() {
  <header class="top-bar">
    <h1><Icon name={icons.audio_lines}/>"Gap Fitter"</h1>
    <input
      class="film-title"
      aria-label="Film title"
      placeholder="Untitled film"
      value={project.film.title}
      on.input={project.update(it => it.title = copy value, control: :focused)}
    />
    <FilmLength/>
    <FilmActions/>
    <button
      class="ghost icon"
      aria-label="Undo"
      data-tip="Undo"
      disabled={not edits.can_undo}
      on.click={project.undo_or_redo(:undo)}
    >
      <Icon name={icons.undo_2}/>
    </button>
    <button
      class="ghost icon"
      aria-label="Redo"
      data-tip="Redo"
      disabled={not edits.can_redo}
      on.click={project.undo_or_redo(:redo)}
    >
      <Icon name={icons.redo_2}/>
    </button>
    <Help/>
  </header>
}
