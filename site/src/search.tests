import ./film { Wording }
import ./samples { Sample, film_with }
import ./silences { find_silences }

fn search(film: Film) -> List<Cue?> { best_cues(film, find_silences(film), film.story()) }

fn arrange(sounds: [(Int, Int)], events: [Event]) -> List<Text> {
  search(film_with(sounds, events)).map(found => match found {
    some(cue) => "{cue.wording.name} {cue.start}-{cue.end}+{cue.freeze}"
    none => "out"
  })
}

test "with room to spare, the long wording starts right on its event" {
  expect arrange([], [Event { at: 30, long: "a b c d", short: "a" }]) == ["long 30-50+0"]
  expect arrange([], []).is_empty()
}

test "two descriptions that crowd each other both give way" {
  expect arrange([], [Event { at: 30, long: "a b c d" }, Event { at: 40, long: "a b" }])
    == ["long 25-45+0", "long 45-55+0"]
}

test "a wording is shortened to let a lesser event in" {
  first = Event { at: 20, long: "a b c d", short: "a b", importance: :essential }
  second = Event { at: 30, short: "a b", importance: :extra }
  expect arrange([(0, 20), (40, 100)], [first, second]) == ["short 20-30+0", "short 30-40+0"]
}

test "one essential event outweighs two useful ones" {
  useful = Event { at: 20, short: "a b" }
  essential = Event { at: 25, short: "a b c d", importance: :essential }
  expect arrange([(0, 20), (40, 100)], [useful, useful, essential])
    == ["out", "out", "short 20-40+0"]
}

test "the picture is frozen only when nothing else will do" {
  event = Event { at: 20, long: "a b c d e", short: "a b c", may_freeze: true }
  expect arrange([(0, 20), (35, 100)], [event]) == ["short 20-35+0"]
  expect arrange([(0, 20), (30, 100)], [event]) == ["short 20-30+5"]
  expect arrange([(0, 20), (20, 100)], [event]) == ["short 20-20+15"]
  expect arrange([(0, 100)], [Event { ..event, at: 30 }]) == ["out"]
}

test "a surprise that's left out isn't given away by the next description" {
  bear = Event { at: 30, short: "a b c d e f g h", is_surprise: true }
  picnic = Event { at: 32, short: "a b" }
  expect arrange([(35, 100)], [picnic]) == ["short 25-35+0"]
  expect arrange([(35, 100)], [bear, picnic]) == ["out", "out"]
}

// The rest of this file is a slow model, which tries every arrangement. It's written from the
// README, and shares no code with the search.
type Score = List<Int>

fn score_of(event: Event, cue: Cue) -> Score {
  var score = List.filled(8, 0)
  score[Int(event.importance)] = 1
  score[3] = -cue.freeze
  if cue.wording == :long { score[4 + Int(event.importance)] = 1 }
  score[7] = -(cue.start - event.at).pow(2)
  score
}

fn added(a: Score, b: Score) -> Score { List.filled_by(8, field => a[field] + b[field]) }

fn every_cue(film: Film, event: Event) -> List<Cue> {
  var cues = List<Cue>()
  longest_freeze = if event.may_freeze { film.limits.longest_freeze } else { 0 }
  for (wording, text) in [(Wording.long, event.long), (Wording.short, event.short)] {
    needed = text.size / "word ".size * 3
    if needed == 0 { continue }
    for start in max(event.at - film.limits.early, 0)..=event.at + film.limits.late {
      if film.events.any(other => other.is_surprise and start < other.at <= event.at) { continue }
      for freeze in 0..=min(needed, longest_freeze) {
        end = start + needed - freeze
        if freeze % 5 != 0 and freeze != min(needed, longest_freeze) { continue }
        if end > film.length or film.sounds.any(it => it.start < end and start < it.end) {
          continue
        }

        cues.push(Cue { wording, start, end, freeze })
      }
    }
  }

  cues
}

fn best_score(choices: [(Event, List<Cue>)], free_from: Int) -> Score {
  max_depth 10

  (event, cues) = choices.first() else return List.filled(8, 0)
  var best = best_score(choices[1..], free_from)
  for cue in cues {
    if cue.start < free_from { continue }
    score = added(score_of(event, cue), best_score(choices[1..], cue.end))
    if score > best { best = score }
  }

  best
}

test "no arrangement is better than the one that's found" (sample: Sample) {
  set_time_limit(120s)
  film = sample.film(4)
  story = film.story()
  var score = List.filled(8, 0)
  for position, found in search(film) {
    if found is some(cue) { score = added(score, score_of(story[position], cue)) }
  }

  expect score == best_score(story.map(event => (event, every_cue(film, event))), 0)
}
