// The script as files. Each kind also lists what was left out, so that nobody takes it for
// complete.
import csv
import ./plan { Plan }
import ./scenes { Scene }
import ./script { Omission, introduction, write_script }
import ./timecode { show, show_length, show_subtitle }

pub table Format | label: Str                           | extension: Str {
  text           | "Plain text, for the narrator"       | "txt"
  spreadsheet    | "CSV, for a spreadsheet"             | "csv"
  subtitles      | "WebVTT, for a player or a prompter" | "vtt"
}

pub fn write_as(format: Format, plan: Plan) -> Text {
  match format {
    :text => as_text(plan)
    :spreadsheet => as_csv(plan)
    :subtitles => as_webvtt(plan)
  }
}

fn as_text(plan: Plan) -> Text {
  script = write_script(plan)
  var text = "{plan.film.name()}: audio description script\n{introduction(plan)}\n"
  for line in script.lines {
    if line.heading() is some(heading) { text.add("\n== {heading} ==\n") }
    text.add("\n{line.number}. {show(line.running_start)}, for {show_length(line.cue.length())}")
    if line.running_start != line.cue.start { text.add(" (film time {show(line.cue.start)})") }
    if not line.prompt.is_empty() { text.add("\n   ({line.prompt})") }
    text.add("\n   {line.words}\n")
    if line.cue.freeze > 0 { text.add("   ({line.freeze_note()})\n") }
  }

  if not script.omissions.is_empty() { text.add("\nNot in the script\n") }
  for omission in script.omissions { text.add("- {describe(omission)}\n") }
  text
}

fn describe(omission: Omission) -> Text {
  "{omission.name}, at film time {show(omission.at)}, {omission.reason()}."
}

fn as_csv(plan: Plan) -> Text {
  script = write_script(plan)
  var sheet = csv.Writer.for_people(',')
  sheet.write_row(
    ["Cue", "Start", "Film time", "Length", "Prompt", "Narration", "Note"]
      + (if plan.film.scene_changes.is_empty() { [] } else { ["Scene"] })
  )
  for line in script.lines {
    (start, film_time) = (show(line.running_start), show(line.cue.start))
    length = show_length(line.cue.length())
    sheet.write_row(
      ["{line.number}", start, film_time, length, line.prompt, line.words, line.freeze_note()]
        + scene_cells(line.scene)
    )
  }

  for omission in script.omissions {
    sheet.write_row(
      ["", "", "", "", "", "", "Not in the script: {describe(omission)}"]
        + scene_cells(omission.scene)
    )
  }

  // Excel needs this mark to read the file as UTF-8.
  "\u{feff}{sheet.take_text()}"
}

fn scene_cells(given: Scene?) -> List<Text> {
  if given is some(scene) { [scene.name] } else { [] }
}

// The times are those of the film with its freezes cut in.
fn as_webvtt(plan: Plan) -> Text {
  script = write_script(plan)
  var text = "WEBVTT\n\nNOTE {introduction(plan)}\n"
  for line in script.lines {
    if line.heading() is some(heading) { text.add("\nNOTE {escaped(heading)}\n") }
    if line.cue.freeze > 0 { text.add("\nNOTE {line.freeze_note()}\n") }
    end = line.running_start + line.cue.length()
    text.add("\n{line.number}\n{show_subtitle(line.running_start)} --> {show_subtitle(end)}\n")
    text.add("{escaped(line.words)}\n")
  }

  for omission in script.omissions {
    text.add("\nNOTE Not in the script: {escaped(describe(omission))}\n")
  }

  text
}

fn escaped(text: Str) -> Text {
  text.replace("&", "&amp;").replace("<", "&lt;").replace(">", "&gt;")
}
