import ./film { Event, Film }
import ./plan { fit }
import ./samples {
  Minute, film_with, harbor_film, lighthouse_film, scene_number, with_changes, words_to_say,
}

fn written_as(format: Format) -> Text {
  film = film_with(
    [(0, 20), (30, 70)],
    [
      Event { at: 19, short: "=A <b> & c", may_freeze: true },
      Event { at: 75, long: "She\n\nwaves, \"bye\"." },
      Event { at: 99, note: "Credits --> end", short: "a b c d e f g h" },
      Event { at: 100 },
    ],
  )
  write_as(format, fit(film))
}

test "the text has the times, prompts, freezes and omissions" {
  expect written_as(:text) == """
    Test: audio description script
    Read at 120 words a minute. The film runs for 0:11.0, with 1.0 s frozen. Start times include the freezes, and film times don't.

    1. 0:02.0, for 2.0 s
       (After “Line”)
       =A <b> & c
       (Freeze the picture at film time 0:03.0 for 1.0 s)

    2. 0:08.5, for 1.5 s (film time 0:07.5)
       (0.5 s after “Line”)
       She waves, "bye".

    Not in the script
    - Credits --> end, at film time 0:09.9, lacks 3.0 s.
    - Untitled event, at film time 0:10.0, has no words yet.

    """
}

test "WebVTT is on the running clock, and no wording can break it" {
  expect written_as(:subtitles).split_text("\n\n").list()[2..6] == [
    "NOTE Freeze the picture at film time 0:03.0 for 1.0 s",
    "1\n00:00:02.000 --> 00:00:04.000\n=A &lt;b&gt; &amp; c",
    "2\n00:00:08.500 --> 00:00:10.000\nShe waves, \"bye\".",
    "NOTE Not in the script: Credits --&gt; end, at film time 0:09.9, lacks 3.0 s.",
  ]
}

data Row {
  start: Text,
  film_time: Text,
  length: Text,
  narration: Text,
  note: Text,
  scene: Text = "",
}

Row is csv.Csv {
  start as "Start"
  film_time as "Film time"
  length as "Length"
  narration as "Narration"
  note as "Note"
  scene as "Scene"
}

// A film with no scene changes has no column for them.
fn rows_in(text: Str) -> List<Row> {
  csv.decode<Row>(text, ',', csv.RecordOptions { allow_missing: ["Scene"] })
}

test "the spreadsheet has a row for each event, and no formulas" {
  rows = rows_in(written_as(:spreadsheet))
  expect rows.size == 4 and not rows[0].narration.starts_with("=")
  expect rows[0].note == "Freeze the picture at film time 0:03.0 for 1.0 s"
  expect rows[1] == Row {
    start: "0:08.5",
    film_time: "0:07.5",
    length: "1.5 s",
    narration: "She waves, \"bye\".",
    note: "",
  }

  expect rows[2].note == "Not in the script: Credits --> end, at film time 0:09.9, lacks 3.0 s."
}

test "each download heads a scene's lines, and says which side of a change a freeze is on" {
  plan = fit(with_changes(harbor_film(), [250]))
  before = "Freeze the picture at film time 0:08.8 for 1.0 s, before the scene change"
  after = "Freeze the picture at film time 0:08.8 for 1.5 s, after the scene change"
  expect write_as(:text, plan).split_text("\n\n").list()[1..] == [
    "== Scene 1, from film time 0:00.0 ==",
    "1. 0:08.0, for 1.8 s\n   (After “Line”)\n   She hides the letter.\n   ({before})",
    "== The harbor, from film time 0:08.8 ==",
    "2. 0:09.8, for 1.5 s (film time 0:08.8)\n   Boats at anchor.\n   ({after})\n",
  ]
  expect write_as(:subtitles, plan).split_text("\n\n").list()[2..] == [
    "NOTE Scene 1, from film time 0:00.0",
    "NOTE {before}",
    "1\n00:00:08.000 --> 00:00:09.800\nShe hides the letter.",
    "NOTE The harbor, from film time 0:08.8",
    "NOTE {after}",
    "2\n00:00:09.800 --> 00:00:11.300\nBoats at anchor.\n",
  ]
  expect cells_of(plan).map(row => row[6..].join(" | "))
    == ["Note | Scene", "{before} | Scene 1", "{after} | The harbor"]
}

fn cells_of(plan: Plan) -> List<List<Text>> { csv.rows(write_as(:spreadsheet, plan), ',') }

test "no scene's name can break a download, and an omission's row has its scene" {
  var film = harbor_film()
  film.name_scene(1, "=A -->\n\n<b>")
  _ = film.add_event(Event { at: 290 })
  expect write_as(:subtitles, fit(film)).contains("\nNOTE =A --&gt; &lt;b&gt;, from film time")
  names = cells_of(fit(film))[2..].map(row => row[7])
  expect names.size == 2 and names.all(it => it.ends_with("=A --> <b>") and not it.starts_with("="))
}

test "a change at 0:00 names the first scene, and a freeze there is on neither side of it" {
  event = Event { at: 0, short: "Dawn.", may_freeze: true }
  expect cells_of(fit(with_changes(film_with([(0, 100)], [event]), [0])))[1][6..]
    == ["Freeze the picture at film time 0:00.0 for 0.5 s", "Scene 1"]
}

test "a chosen start is a film time, and gets no column or note" {
  var film = lighthouse_film(20, may_freeze: true)
  _ = film.add_event(Event { at: 200, start_at: 250, long: "Tom leaves." })
  expect cells_of(fit(film))[1..].map(row => row.join("|")) == [
    "1|0:02.0|0:02.0|2.6 s||Dusk. A lighthouse on a rock.|Freeze the picture at film time 0:03.6 for 1.0 s",
    "2|0:26.0|0:25.0|1.1 s||Tom leaves.|",
  ]
}

// The proofs end at the script's lines. The rest of this file reads each download back, cuts its
// freezes into the film as an editor would, and goes through the result a tenth at a time.
data Reading { start: Int, length: Int, words: Text, scene: Text }
data Freeze { at: Int, length: Int, is_before_change: Bool }

data Download {
  readings: List<Reading> = [],
  freezes: List<Freeze> = [],
  headings: List<Text> = [],
  omitted: List<Text> = [],
}

fn time_in(text: Str) -> Int {
  timecode.read(text.trim_suffix(" s"), :earlier) else panic("“{text}” isn't a time")
}

fn between(text: Str, before: Str, after: Str) -> Text {
  (text.cut_text(before).1 else panic("“{text}” has no “{before}”")).cut_text(after).0
}

fn Download.take_note(edit self, note: Str) {
  if note.contains("Freeze") {
    @freezes.push(Freeze {
      at: time_in(between(note, "film time ", " for")),
      length: time_in(between(note, " for ", " s")),
      is_before_change: note.contains("before the scene change"),
    })
  } else if note.contains(", from film time ") {
    @headings.push(note.trim_prefix("NOTE ").trim_prefix("== ").trim_suffix(" =="))
  } else if note.contains("Event ") {
    @omitted.push(note.trim_prefix("- ").trim_prefix("NOTE ").trim_prefix("Not in the script: "))
  }
}

fn read_back(format: Format, text: Str) -> Download {
  var download = Download {}
  if format == :spreadsheet {
    for row in rows_in(text) {
      download.take_note(row.note)
      if row.start.is_empty() { continue }
      download.readings.push(Reading {
        start: time_in(row.start),
        length: time_in(row.length),
        words: row.narration,
        scene: row.scene,
      })
    }

    return download
  }

  var start = 0, length = 0
  for line in text.lines().map(it => "{it.trim()}") {
    download.take_note(line)
    if line.cut_text(" --> ") is (from, some(to)) {
      start = time_in(from)
      length = time_in(to) - start
    } else if line.contains(", for ") and line.bytes[0].is_digit() {
      start = time_in(between(line, ". ", ", for"))
      length = time_in(between(line, ", for ", " s"))
    } else if line.starts_with("long") or line.starts_with("short") {
      scene = (download.headings.last() else "").cut(',').0
      download.readings.push(Reading { start, length, words: line, scene })
    }
  }

  download
}

// The film time at each tenth of the cut film, whether it's frozen, and which scene is showing.
fn cut_in(film: Film, freezes: [Freeze]) -> List<(Int, Bool, Int)> {
  var frames = List<(Int, Bool, Int)>()
  for time in 0..=film.length {
    for freeze in freezes.filter(it => it.at == time).sorted_by(it => not it.is_before_change) {
      held = if freeze.is_before_change { time - 1 } else { time }
      frames.grow_by(freeze.length, (time, true, scene_number(film, held)))
    }

    if time < film.length { frames.push((time, false, scene_number(film, time))) }
  }

  frames
}

// The name of an event's scene, and when that begins.
fn scene_of(film: Film, event: Event) -> (Text, Int) {
  if film.scene_changes.is_empty() { return ("", 0) }
  change = film.scene_changes.filter(it => it.at <= event.at).max_by(it => it.at)
  name = change?.name else ""
  (if name.is_empty() { "Scene {scene_number(film, event.at)}" } else { name }, change?.at else 0)
}

test "a narrator who follows any download keeps every rule" (minute: Minute, format: Format) {
  set_time_limit(120s)
  film = minute.film()
  plan = fit(film)
  download = read_back(format, write_as(format, plan))
  frames = cut_in(film, download.freezes)
  var described = List<Event>(), free_from = 0, frozen = 0
  for reading in download.readings {
    words = words_to_say(reading.words)
    event = film.events.first_where(
      it => it.long.trim() == reading.words or it.short.trim() == reading.words
    ) else panic("these words are nobody's")
    expect (reading.length - film.pace.breath) * film.pace.words_per_minute >= words * 600
    expect reading.start >= free_from

    film_time = frames[reading.start].0
    if event.start_at is some(start_at) {
      expect film_time == start_at
    } else {
      expect event.at - film.limits.early <= film_time <= event.at + event.lasts + film.limits.late
    }

    expect not film.events.any(it => it.is_surprise and film_time < it.at <= event.at)

    // The listener has heard all that begins by the time of a surprise.
    if film.events.filter(it => it.is_surprise and it.at <= event.at).max_by(it => it.at)
        is some(surprise) {
      expect not film.sounds.any(it => it.start <= surprise.at and film_time < it.end)
    }

    under = frames[reading.start..reading.start + reading.length]
    expect under.all(frame => frame.2 == scene_number(film, event.at))
    expect reading.scene == scene_of(film, event).0
    for (time, is_frozen, _) in under {
      expect not film.sounds.any(
        it => it.start < time < it.end or (time == it.start and not is_frozen)
      )
    }

    // There's a pause on at least one side of a freeze.
    for (time, is_frozen, _) in under {
      expect not is_frozen
        or [time - 1, time].any(tenth => not film.sounds.any(it => it.start <= tenth < it.end))
    }

    held = under.count(frame => frame.1)
    expect held <= (if event.may_freeze { film.limits.longest_freeze } else { 0 })
    frozen += held
    free_from = reading.start + reading.length
    described.push(event)
  }

  expect frames.size == film.length + frozen

  // Just the scenes that have lines are headed, and each of them once.
  var headings = List<Text>()
  for (name, start) in described.map(event => scene_of(film, event)) {
    heading = "{name}, from film time {show(start)}"
    if format != :spreadsheet and name != "" and not headings.has(heading) {
      headings.push(heading)
    }
  }

  expect download.headings == headings

  story = film.events.sorted_by(event => (event.at, event.id))
  expect described == story.filter(event => described.has(event))
  expect download.omitted == story.filter(event => not described.has(event)).map(event => {
    reason = match plan.entry(event.id)?.outcome {
      some(:left_out(shortfall)) => "lacks {show_length(shortfall.lacks())}"
      else => "has no words yet"
    }

    "{event.note}, at film time {show(event.at)}, {reason}."
  })
}
