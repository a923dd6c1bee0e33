// Getting work into and out of the page.
import browser
import icons { Icon }
import json
import uploads
import widgets/dialog
import widgets/menus
import widgets/toasts
import ./example { example_film }
import ./exports { Format, write_as }
import ./film { Film, read_copy }
import ./player
import ./project
import ./workbench

pub view FilmActions() {
  <button class="ghost" aria-label="New film" on.click={start_film()}>
    <Icon name={icons.file_plus}/><span class="wide-only">"New film"</span>
  </button>
  <uploads.FileButton
    class="ghost"
    aria-label="Open"
    accept=".json"
    multiple={false}
    on.files={for file in value { open_film(file) }}
  >
    <Icon name={icons.folder_open}/><span class="wide-only">"Open"</span>
  </uploads.FileButton>
  <button
    class="ghost"
    aria-label="Save a copy"
    on.click={download(json.encode(project.film), "json")}
  >
    <Icon name={icons.save}/><span class="wide-only">"Save a copy"</span>
  </button>
}

fn blank_film() -> Film { Film { title: "" } }

action start_film() {
  skip if running

  if await switch_to(blank_film()) { workbench.go_to(:soundtrack) }
}

pub action open_example() {
  skip if running

  if await switch_to(example_film()) { workbench.go_to(:events) }
}

action open_film(file: File) {
  skip if running

  opened = read_copy(await Files.read_text(file) else "") else return toasts.show(
    "That isn't a film that was saved here. For subtitles, use Paste dialogue.",
    kind: :error,
  )

  _ = await switch_to(opened)
}

// The browser keeps one film, and Undo doesn't outlast a reload, so this asks before replacing
// work.
fn switch_to(next: Film) -> Bool {
  if project.film != example_film() and project.film != blank_film() {
    detail = "This browser keeps one film at a time. To come back to this one, save a copy first."
    question = "Replace “{project.film.name()}”?"
    if not await dialog.confirm(
      question,
      detail: detail,
      accept: "Replace it",
      is_destructive: true,
    ) {
      return false
    }
  }

  player.pause()
  project.update(film => film = next, sets_length: true)
  project.select_first()
  player.seek(0)
  true
}

pub view ScriptActions() {
  <button on.click={copy_script()}><Icon name={icons.clipboard_copy}/>"Copy"</button>
  <button on.click={Window.print()}><Icon name={icons.printer}/>"Print"</button>
  <menus.Menu class="primary">
    view label() { <Icon name={icons.download}/> "Download" }
    for format in Format.all {
      <menus.MenuItem on.click={download(write_as(format, project.plan), format.extension)}>
        {format.label}
      </menus.MenuItem>
    }
  </menus.Menu>
}

action copy_script() {
  skip if running

  if await Clipboard.write(write_as(:text, project.plan)) {
    toasts.show("The script is copied.", kind: :success)
  } else {
    toasts.show("This browser wouldn't copy it. Download it instead.", kind: :error)
  }
}

fn download(contents: Text, extension: Str) {
  Files.download(File([contents], "{project.film.name()}.{extension}"))
}
