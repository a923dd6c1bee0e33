import ./example { example_film }
import ./film { Limits, Wording }
import ./pace { Pace }
import ./samples { Sample, Minute, busy_film, film_with, long_film, scene_number, words_to_say }
import ./silences { find_silences }

fn search(film: Film) -> List<Cue?> { best_cues(film, find_silences(film), film.story()) }

fn arrange(sounds: [(Int, Int)], events: [Event]) -> List<Text> {
  search(film_with(sounds, events)).map(found => match found {
    some(cue) => "{cue.wording.name} {cue.start}-{cue.end}+{cue.freeze}"
    none => "out"
  })
}

test "with room to spare, the long wording starts right on its event" {
  expect arrange([], [Event { at: 30, long: "a b c d", short: "a" }]) == ["long 30-50+0"]
  expect arrange([], []).is_empty()
}

test "two descriptions that crowd each other both give way" {
  expect arrange([], [Event { at: 30, long: "a b c d" }, Event { at: 40, long: "a b" }])
    == ["long 25-45+0", "long 45-55+0"]
}

test "a wording is shortened to let a lesser event in" {
  first = Event { at: 20, long: "a b c d", short: "a b", importance: :essential }
  second = Event { at: 30, short: "a b", importance: :extra }
  expect arrange([(0, 20), (40, 100)], [first, second]) == ["short 20-30+0", "short 30-40+0"]
}

test "one essential event outweighs two useful ones" {
  useful = Event { at: 20, short: "a b" }
  essential = Event { at: 25, short: "a b c d", importance: :essential }
  expect arrange([(0, 20), (40, 100)], [useful, useful, essential])
    == ["out", "out", "short 20-40+0"]
}

test "the picture is frozen only when nothing else will do" {
  event = Event { at: 20, long: "a b c d e", short: "a b c", may_freeze: true }
  expect arrange([(0, 20), (35, 100)], [event]) == ["short 20-35+0"]
  expect arrange([(0, 20), (30, 100)], [event]) == ["short 20-30+5"]
  expect arrange([(0, 20), (21, 100)], [event]) == ["short 20-20+15"]
  expect arrange([(0, 20), (20, 100)], [event]) == ["short 0-0+15"]
  expect arrange([(0, 100)], [Event { ..event, at: 30 }]) == ["out"]
}

test "a surprise that's left out isn't given away by the next description" {
  bear = Event { at: 30, short: "a b c d e f g h", is_surprise: true }
  picnic = Event { at: 32, short: "a b" }
  expect arrange([(35, 100)], [picnic]) == ["short 25-35+0"]
  expect arrange([(35, 100)], [bear, picnic]) == ["out", "out"]
}

test "a freeze doesn't tell a surprise ahead of the sound that comes with it" {
  shot = Event { at: 40, short: "He shoots her", is_surprise: true, may_freeze: true }
  expect arrange([(40, 50), (51, 100)], [shot]) == ["short 50-50+15"]
  expect arrange([(40, 100)], [shot]) == ["out"]
  expect arrange([(40, 50), (50, 100)], [shot]) == ["out"]

  falls = Event { at: 42, short: "She falls", may_freeze: true }
  expect arrange([(40, 50), (51, 100)], [Event { ..shot, short: "" }, falls])
    == ["out", "short 50-50+10"]
  expect arrange([(0, 40), (41, 100)], [Event { ..shot, is_surprise: false }]) == ["short 40-40+15"]
}

test "a chosen start can come before the reach of an earlier event that's left out" {
  first = Event { at: 0, long: "a b c d e f", short: "a b" }
  middle = Event { at: 70, short: "a b", importance: :extra }
  last = Event { at: 90, start_at: 15, short: "a b" }
  expect arrange([], [first, middle, last]) == ["short 0-10+0", "out", "short 15-25+0"]
}

test "a late start that's left out doesn't hold back the events after it" {
  late = Event { at: 10, start_at: 90, short: "a b", importance: :extra }
  expect arrange([], [late, Event { at: 20, short: "a b" }]) == ["out", "short 20-30+0"]
}

// The rest of this file compares the search with two slow models. They're written from the README,
// and share no code with it.
type Points = List<Int>

fn score_of(event: Event, cue: Cue) -> Points {
  var score = List.filled(8, 0)
  score[Int(event.importance)] = 1
  score[3] = -cue.freeze
  if cue.wording == :long { score[4 + Int(event.importance)] = 1 }
  score[7] = -(cue.start - event.at).pow(2)
  score
}

fn added(a: Points, b: Points) -> Points { List.filled_by(8, field => a[field] + b[field]) }

fn time_to_say(words: Int, pace: Pace) -> Int {
  var tenths = 0
  while tenths * pace.words_per_minute < words * 600 { tenths += 1 }
  tenths + pace.breath
}

fn is_heard(film: Film, tenth: Int) -> Bool { film.sounds.any(it => it.start <= tenth < it.end) }

// A description that's all freeze may hold the picture on either side of its start.
fn is_own_picture(film: Film, event: Event, start: Int, end: Int) -> Bool {
  are_own = [start, end - 1].map(tenth => scene_number(film, tenth) == scene_number(film, event.at))
  if start == end { are_own[0] or are_own[1] } else { are_own[0] and are_own[1] }
}

fn every_cue(film: Film, event: Event) -> List<Cue> {
  var cues = List<Cue>()
  longest_freeze = if event.may_freeze { film.limits.longest_freeze } else { 0 }
  surprises = film.events.filter(other => other.is_surprise and other.at <= event.at)
  (first, last) = match event.start_at {
    some(start_at) => (Int(start_at), Int(start_at))
    none => (max(event.at - film.limits.early, 0), event.at + event.lasts + film.limits.late)
  }

  for (wording, text) in [(Wording.long, event.long), (Wording.short, event.short)] {
    words = words_to_say(text)
    if words == 0 { continue }
    needed = time_to_say(words, film.pace)
    for start in first..=last {
      if surprises.any(it => start < it.at) { continue }
      if surprises.any(it => film.sounds.any(sound => sound.start <= it.at and start < sound.end)) {
        continue
      }

      for freeze in 0..=min(needed, longest_freeze) {
        end = start + needed - freeze
        if freeze % 5 != 0 and freeze != min(needed, longest_freeze) { continue }
        if end > film.length or film.sounds.any(it => it.start < end and start < it.end) {
          continue
        }

        if is_heard(film, end - 1) and is_heard(film, end) { continue }
        if not is_own_picture(film, event, start, end) { continue }
        cues.push(Cue { wording, start, end, freeze })
      }
    }
  }

  cues
}

// This model tries every arrangement, so it can only take a few events.
fn best_score(choices: [(Event, List<Cue>)], free_from: Int) -> Points {
  max_depth 10

  (event, cues) = choices.first() else return List.filled(8, 0)
  var best = best_score(choices[1..], free_from)
  for cue in cues {
    if cue.start < free_from { continue }
    score = added(score_of(event, cue), best_score(choices[1..], cue.end))
    if score > best { best = score }
  }

  best
}

// This one works back from the last event, and keeps the best score that's still to be had from
// each tenth of the film on.
fn best_score_by_table(film: Film) -> Points {
  var best_from = List.filled(film.length + 1, List.filled(8, 0))
  for event in film.events.sorted_by(it => (it.at, it.id)).reversed() {
    var next = copy best_from
    for cue in every_cue(film, event) {
      score = added(score_of(event, cue), best_from[cue.end])
      if score > next[cue.start] { next[cue.start] = score }
    }

    for time in reverse 0..film.length {
      if next[time + 1] > next[time] { next[time] = next[time + 1] }
    }

    best_from = next
  }

  best_from[0]
}

fn score_found(film: Film) -> Points {
  story = film.story()
  var score = List.filled(8, 0)
  for position, found in search(film) {
    if found is some(cue) { score = added(score, score_of(story[position], cue)) }
  }

  score
}

test "no arrangement is better than the one that's found" (sample: Sample) {
  set_time_limit(120s)
  film = sample.film(4)
  best = best_score(film.story().map(event => (event, every_cue(film, event))), 0)
  expect score_found(film) == best and best_score_by_table(film) == best
}

test "the best arrangement is found in a minute of film, at any settings" (minute: Minute) {
  set_time_limit(5m)
  film = minute.film()
  expect score_found(film) == best_score_by_table(film)
}

test "the best arrangement is found in the example, at the usual settings and at each extreme" {
  set_time_limit(120s)
  var film = example_film()
  expect score_found(film) == best_score_by_table(film)

  film.pace = Pace { words_per_minute: each(80, 240), breath: each(0, 10) }
  film.limits = Limits { early: each(0, 100), late: each(0, 100), longest_freeze: each(0, 100) }
  expect score_found(film) == best_score_by_table(film)
}

test "the best arrangement is found in a film with fifty events" {
  set_time_limit(120s)
  expect score_found(long_film(5)) == best_score_by_table(long_film(5))
}

test "the best arrangement is found with fifteen scenes and a hundred events, some of which last" {
  set_time_limit(120s)
  expect score_found(busy_film()) == best_score_by_table(busy_film())
}
