import ./film { Event }
import ./plan { fit }
import ./samples { film_with }

fn written_as(format: Format) -> Text {
  film = film_with(
    [(0, 20), (30, 70)],
    [
      Event { at: 19, short: "=A <b> & c", may_freeze: true },
      Event { at: 75, long: "She\n\nwaves, \"bye\"." },
      Event { at: 99, note: "Credits --> end", short: "a b c d e f g h" },
      Event { at: 100 },
    ],
  )
  write_as(format, fit(film))
}

test "the text has the times, prompts, freezes and omissions" {
  expect written_as(:text) == """
    Test: audio description script
    Read at 120 words a minute. The film runs for 0:11.0, with 1.0 s frozen. Start times include the freezes, and film times don't.

    1. 0:02.0, for 2.0 s
       (After “Line”)
       =A <b> & c
       (Freeze the picture at film time 0:03.0 for 1.0 s)

    2. 0:08.5, for 1.5 s (film time 0:07.5)
       (0.5 s after “Line”)
       She waves, "bye".

    Not in the script
    - Credits --> end, at film time 0:09.9, lacks 3.0 s.
    - Untitled event, at film time 0:10.0, has no words yet.

    """
}

test "WebVTT is on the running clock, and no wording can break it" {
  expect written_as(:subtitles).split_text("\n\n").list()[2..6] == [
    "NOTE Freeze the picture at film time 0:03.0 for 1.0 s",
    "1\n00:00:02.000 --> 00:00:04.000\n=A &lt;b&gt; &amp; c",
    "2\n00:00:08.500 --> 00:00:10.000\nShe waves, \"bye\".",
    "NOTE Not in the script: Credits --&gt; end, at film time 0:09.9, lacks 3.0 s.",
  ]
}

data Row { start: Text, film_time: Text, length: Text, narration: Text, note: Text }

Row is csv.Csv {
  start as "Start"
  film_time as "Film time"
  length as "Length"
  narration as "Narration"
  note as "Note"
}

test "the spreadsheet has a row for each event, and no formulas" {
  rows = csv.decode<Row>(written_as(:spreadsheet), ',')
  expect rows.size == 4 and not rows[0].narration.starts_with("=")
  expect rows[0].note == "Freeze the picture at film time 0:03.0 for 1.0 s"
  expect rows[1] == Row {
    start: "0:08.5",
    film_time: "0:07.5",
    length: "1.5 s",
    narration: "She waves, \"bye\".",
    note: "",
  }

  expect rows[2].note == "Not in the script: Credits --> end, at film time 0:09.9, lacks 3.0 s."
}
