// Getting work out of the page.
import browser
import icons { Icon }
import widgets/menus
import widgets/toasts
import ./exports { Format, write_as }
import ./project

pub view ScriptActions() {
  <button on.click={copy_script()}><Icon name={icons.clipboard_copy}/>"Copy"</button>
  <button on.click={Window.print()}><Icon name={icons.printer}/>"Print"</button>
  <menus.Menu class="primary">
    view label() { <Icon name={icons.download}/> "Download" }
    for format in Format.all {
      <menus.MenuItem on.click={download(write_as(format, project.plan), format.extension)}>
        {format.label}
      </menus.MenuItem>
    }
  </menus.Menu>
}

action copy_script() {
  skip if running

  if await Clipboard.write(write_as(:text, project.plan)) {
    toasts.show("The script is copied.", kind: :success)
  } else {
    toasts.show("This browser wouldn't copy it. Download it instead.", kind: :error)
  }
}

fn download(contents: Text, extension: Str) {
  Files.download(File([contents], "{project.film.name()}.{extension}"))
}
