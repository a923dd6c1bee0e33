// The script as the narrator will get it.
import extra/data_table
import ./playback { total_freeze }
import ./player
import ./project
import ./script { Line, Omission, introduction, write_script }
import ./timecode { show, show_length }

pub view ScriptView(on.open_event: Int) {
  live script = write_script(project.plan)
  live frozen = total_freeze(project.plan)

  // With no freezes the two clocks agree, so one column is enough.
  live columns = [
    data_table.column("number", "Cue", sortable: false, width: 48),
    data_table.column("running_start", "Start", sortable: false, width: 84),
    data_table.column("cue.start", "Film time", sortable: false, width: 88),
    data_table.column(
      "length",
      "Length",
      sortable: false,
      width: 76,
      numeric: true,
      has_data: false,
    ),
    data_table.column("words", "Narration", sortable: false),
  ].filter(column => column.field != "cue.start" or @frozen > 0)
  live table = data_table.table(@script.lines, line => "{line.number}", @columns, is_paged: false)

  <article class="script">
    <hgroup>
      <h2>{project.film.name()}</h2>
      <p>{introduction(project.plan)}</p>
    </hgroup>
    <data_table.Table
      table={@table}
      label="Narrator's script"
      empty="Nothing has been placed yet."
      class="script-table"
    >
      view row(index, row) {
        if row.record.heading() is some(heading) {
          <tr class="scene-heading"><td colspan={@columns.size}><h3>{heading}</h3></td></tr>
        }
        <data_table.TableRow table={@table} index={index} row={row} cell={LineCell}/>
      }
    </data_table.Table>
    if not @script.omissions.is_empty() {
      <Omissions omissions={@script.omissions} on.open={on.open_event(value)}/>
    }
  </article>
}

view LineCell(line: Line, field: Str) {
  match field {
    "number" => "{line.number}"
    "running_start" => <strong>{show(line.running_start)}</strong>
    "cue.start" => "{show(line.cue.start)}"
    "length" => "{show_length(line.cue.length())}"
    else => {
      <div
        class="narration"
        class.now={0 <= player.running_time - line.running_start < line.cue.length()}
      >
        if not line.prompt.is_empty() { <small class="prompt">{line.prompt}</small> }
        <span class="words">{line.words}</span>
        if line.cue.freeze > 0 { <small class="freeze-note">{line.freeze_note()}</small> }
      </div>
    }
  }
}

view Omissions(omissions: [Omission], on.open: Int) {
  <section class="omissions">
    <h3>"Not in the script"</h3>
    <ul>
      for omission in omissions {
        <li>
          <button class="link" on.click={on.open(omission.id)}>{omission.name}</button>
          ", at film time {show(omission.at)}, {omission.reason()}."
        </li>
      }
    </ul>
  </section>
}
