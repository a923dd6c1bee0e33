// Takes the dialogue times, as pasted text or from a subtitle file.
import icons { Icon }
import uploads
import widgets/dialog
import widgets/toasts
import ./film { Sound }
import ./project
import ./subtitles { Pasted, Query, read_pasted }
import ./timecode { show }

const most_problems_shown = 4
const sample = "0:04 - 0:07.5 NELL: Who's there?\n0:09 - 0:11 [Three slow knocks]"

// This outlasts the dialog, so that a stray Escape doesn't lose rows that were typed or mended.
var text = ""

pub view PasteDialog(on.close) {
  var replaces = false
  live pasted = read_pasted(@text)

  // A line that was skipped would be talked over, so it's all or nothing.
  live is_ready = @pasted.problems.is_empty() and not @pasted.sounds.is_empty()

  action open_file(file: File) {
    restart if running

    match await Files.read_text(file) {
      some(contents) => @text = contents
      none =>
        toasts.show("That file isn't UTF-8 text. Open it, and paste what's in it.", kind: :error)
    }
  }

  fn add_to_film(sounds: [Sound]) {
    project.update(film => {
      if @replaces { film.sounds.clear() }
      film.add_new_sounds(sounds)
    })

    finish()
  }

  fn finish() {
    @text = ""
    on.close()
  }

  <dialog.AlertDialog class="paste" aria-label="Paste dialogue times" on.close={on.close()}>
    <form on.submit={if @is_ready { add_to_film(@pasted.sounds) }}>
      <h2>"Paste dialogue times"</h2>
      <p class="muted">
        "Use SRT or WebVTT subtitles, or a start, an end and the words on each line. Words in [brackets] become a protected sound."
      </p>
      <textarea
        aria-label="Dialogue times"
        autofocus
        spellcheck="false"
        placeholder={sample}
        value={edit @text}
      ></textarea>
      <Findings pasted={@pasted}/>
      if @pasted.offer is some(offer) {
        <Queries queries={offer.queries}/>
      }
      if not project.film.sounds.is_empty() {
        <label>
          <input type="checkbox" checked={edit @replaces}/>
          "Replace the {project.film.sounds.size.with_noun("sound", "sounds")} already there"
        </label>
      }
      <footer>
        <uploads.FileButton
          class="ghost"
          accept=".srt,.vtt,.txt"
          multiple={false}
          on.files={for file in value { open_file(file) }}
        >
          <Icon name={icons.folder_open}/>"Open a subtitle file"
        </uploads.FileButton>
        <button type="button" on.click={finish()}>"Cancel"</button>
        if @pasted.offer is some(offer) {
          <button type="button" on.click={add_to_film(offer.sounds)}>
            "Take these lines as words"
          </button>
        }
        <button class="primary" disabled={not @is_ready}>"Use these times"</button>
      </footer>
    </form>
  </dialog.AlertDialog>
}

view Findings(pasted: Pasted) {
  <div class="findings" role="status">
    if pasted.offer is some(offer) {
      <p class="warning">
        "{offer.queries.size.with_noun("line", "lines")} could be times or words. Check what's below. Any real times have to come first, after a blank line."
      </p>
    } else {
      for problem in pasted.problems[..min(pasted.problems.size, most_problems_shown)]
          key problem.line_number {
        <p class="danger">"Line {problem.line_number} {problem.mistake.advice}."</p>
      }
      if pasted.problems.size > most_problems_shown {
        <p class="danger">"And {pasted.problems.size - most_problems_shown} more."</p>
      }
    }
    if pasted.problems.is_empty() and pasted.sounds.map(sound => sound.end).max() is some(end) {
      lines = pasted.sounds.count(sound => sound.kind == :dialogue)
      others = pasted.sounds.size - lines
      <p class="success">
        "Found {lines.with_noun("line", "lines")} of dialogue and {others.with_noun("protected sound", "protected sounds")}, ending at {show(end)}."
      </p>
    }
  </div>
}

// Every line is listed, however many there are, since one press takes them all for words.
view Queries(queries: [Query]) {
  <dl class="offer">
    for query in queries {
      <dt class="muted">"Line {query.line_number}"</dt>
      <dd>{query.text}</dd>
    }
  </dl>
}
