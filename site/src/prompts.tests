import ./example { example_film }
import ./film { Event, SoundKind }
import ./plan { fit }
import ./playback { frame_at }
import ./samples { Minute, film_with, usual_film }
import ./script { write_script }

test "a prompt is the end of a sound that has just finished" {
  var film = film_with(
    [],
    [
      Event { at: 10, short: "One" },
      Event { at: 16, short: "Two" },
      Event { at: 45, short: "Three" },
      Event { at: 91, short: "Four" },
    ],
  )
  film.add_sound(Sound { start: 0, end: 10, text: "Is there anybody in there?" })
  film.add_sound(Sound { start: 30, end: 40, kind: :protected, text: "Knock" })
  film.add_sound(Sound { start: 60, end: 70, text: "Long ago" })
  expect write_script(fit(film)).lines.map(line => line.prompt)
    == ["After “…there anybody in there?”", "", "0.5 s after [Knock]", ""]
}

// The prompt for an event at this time, after lines from 0:01 to 0:03 and from 0:04 to 0:07.
fn prompt_at(at: Int, first: Str, second: Str) -> Text {
  var film = usual_film(600, [], [Event { at, long: "A wolf." }])
  if not first.is_empty() { film.add_sound(Sound { start: 10, end: 30, text: first }) }
  film.add_sound(Sound { start: 40, end: 70, text: second })
  write_script(fit(film)).lines[0].prompt
}

test "a sound is a prompt for two seconds after it ends" {
  expect prompt_at(90, "", "Who is there?") == "2.0 s after “Who is there?”"
  expect prompt_at(91, "", "Who is there?") == ""
}

test "a capitalized word before a colon is a name, and a doubtful name drops the prompt" {
  expect prompt_at(70, "Listen: Run!", "Listen!") == "After “Listen!”"
  expect prompt_at(70, "Old man: run!", "Old man!") == ""
}

test "there's no prompt where the narrator could take an earlier sound for it" {
  var film = film_with([], [Event { at: 45, short: "A bear", is_surprise: true }])
  for start in [10, 30] {
    film.add_sound(Sound { start, end: start + 10, kind: :protected, text: "Knock" })
  }

  expect write_script(fit(film)).lines.map(line => line.prompt) == [""]
}

// The prompt for a surprise at 0:30, which is when the last of these sounds ends.
fn prompt_after(texts: [Str], kind: SoundKind = :dialogue) -> Text {
  var film = usual_film(600, [], [Event { at: 300, long: "The cake explodes.", is_surprise: true }])
  for position, text in texts {
    end = 300 - (texts.size - 1 - position) * 40
    film.add_sound(Sound { start: end - 20, end, kind, text })
  }

  line = write_script(fit(film)).lines[0]
  expect line.running_start == 300
  line.prompt
}

test "there's no prompt whose words have been heard, whatever their capitals, marks and speaker" {
  for (first, second) in [
    ("Happy birthday to you,", "Happy birthday to you."),
    ("Hello?", "Hello!"),
    ("NELL: Tom!", "Tom!"),
    ("Tom!", "NELL: Tom!"),
    ("Is anyone there?", "Anyone there?"),
    ("Tom, come here.", "Tom!"),
    ("Ready?", "Happy birthday to you, happy birthday to you."),
  ] {
    expect prompt_after([first, second]) == ""
  }

  expect prompt_after(["Gunshot", "gunshot"], kind: :protected) == ""
  expect prompt_after(["Tomorrow.", "Tom!"]) == "After “Tom!”"
}

test "words before a colon are taken as heard, unless they're clearly a speaker's name" {
  for first in ["TOM: oh", "Old Tom: Oh.", "- Hi. - TOM (off): Oh.", "Who? TOM: Me."] {
    expect prompt_after([first, "Tom!"]) == "After “Tom!”"
  }

  for first in [
    "Tom: a fool.", "Listen, Tom: Run!", "I told Tom: Run!", "Dear Tom:", "Tom! NELL: Oh",
  ] {
    expect prompt_after([first, "Tom!"]) == ""
  }
}

test "a prompt isn't kept on the strength of anything that could be a speaker's name" {
  for second in [
    "Old man: Tom!",
    "nell: Tom!",
    "Mrs. Hale: Tom!",
    "We all came out here NELL: Tom!",
  ] {
    expect prompt_after(["Tom!", second]) == ""
  }

  expect prompt_after(["Go.", "I will say it once: go."]) == "After “…say it once: go.”"
  expect prompt_after(["30", "At 10:30"]) == "After “At 10:30”"
}

test "words count as heard across two sounds, or in one that ends with the prompt's" {
  expect prompt_after(["Happy birthday", "to you,", "Happy birthday to you."]) == ""

  for (other, prompt) in [("Tom, come here.", ""), ("Oh, Tom!", "After “Tom!”")] {
    var film = usual_film(600, [], [Event { at: 100, long: "A wolf.", is_surprise: true }])
    film.add_sound(Sound { start: 90, end: 100, text: "Tom!" })
    film.add_sound(Sound { start: 40, end: 100, text: other })
    expect write_script(fit(film)).lines[0].prompt == prompt
  }
}

test "a sound that has no words is a prompt, unless there's been another like it" {
  expect prompt_after(["Hello.", ""]) == "After [Dialogue]" and prompt_after(["", ""]) == ""
  expect prompt_after(["♪ La ♪", "♪"], kind: :protected) == "After [♪]"
  expect prompt_after(["♪ ♪", "♪"], kind: :protected) == ""
}

// Each of these sounds the same in both spellings, and unlike the others.
table Heard | plain: Str | other: Str {
  tom       | "Tom"      | "“TOM!”"
  tomorrow  | "tomorrow" | "To-morrow…"
  toms      | "Tom's"    | "tom’s,"
  cafe      | "café"     | "CAFE\u{301}?"
  time      | "10:30"    | "(10:30)"
}

table Speaker | label: Str {
  nobody      | ""
  tom         | "TOM: "
  old_tom     | "OLD TOM: "
  cramped     | "TOM:"
  french      | "TOM : "
}

data Utterance { speaker: Speaker, first: (Heard, Bool), rest: List<(Heard, Bool)> }

test "there's a prompt just if the narrator hasn't heard its words, however they're written" (
  earlier: List<Utterance>,
  last: Utterance,
  has_few_words: Bool,
) {
  var texts = List<Text>(), heard = List<Heard>(), quoted = 0
  for utterance in earlier[..min(earlier.size, 4)] + [last] {
    var words = [utterance.first] + utterance.rest[..min(utterance.rest.size, 6)]
    for edit word in words {
      if has_few_words { word.0 = Heard.all[Int(word.0) % 2] }
      heard.push(word.0)
    }

    written = words.map(((word, is_plain)) => if is_plain { word.plain } else { word.other })
    texts.push("{utterance.speaker.label}{written.join(" ")}")
    quoted = min(words.size, 4)
  }

  named = heard[heard.size - quoted..]
  var was_heard = false
  for from in 0..heard.size - quoted {
    if heard[from..from + quoted] == named { was_heard = true }
  }

  expect prompt_after(texts.map(text => text[..])).is_empty() == was_heard
}

test "the example has seven prompts" {
  expect write_script(fit(example_film())).lines.map(line => line.prompt) == [
    "",
    "After “…and not one card.”",
    "0.1 s after [Foghorn]",
    "0.1 s after “NELL: Who's there?”",
    "0.4 s after [The door creaks]",
    "After “…a little bit wet.”",
    "0.2 s after “…better all come up.”",
    "0.4 s after [A fiddle strikes up]",
  ]
}

test "a narrator who goes by a prompt starts at the Start time" (minute: Minute) {
  set_time_limit(120s)
  plan = fit(minute.film())
  for line in write_script(plan).lines {
    if line.prompt.is_empty() { continue }
    wait = timecode.read(line.prompt.cut(' ').0, :earlier) else 0
    last_heard = frame_at(plan, line.running_start - wait - 1).heard
    next_heard = frame_at(plan, line.running_start - wait).heard
    expect last_heard.any(sound => line.prompt.contains(sound.text) and not next_heard.has(sound))
  }
}

test "where sounds repeat, a narrator who goes at a prompt's first match starts on time" (
  minute: Minute,
) {
  set_time_limit(120s)
  var film = minute.film()
  for edit sound in film.sounds {
    sound.text = ["", "No.", "Oh, no.", "Is it you, or no?", "Now is it you, or no?"][sound.end % 5]
  }

  var listening_from = 0
  for line in write_script(fit(film)).lines {
    if not line.prompt.is_empty() {
      wait = timecode.read(line.prompt.cut(' ').0, :earlier) else 0
      ends = film.sounds
        .filter(
          sound => sound.end > listening_from and line.prompt.ends_with(quote_of(sound).shown())
        )
        .map(sound => sound.end + wait)
      expect ends.min() == line.cue.start
    }

    listening_from = line.cue.end
  }
}
