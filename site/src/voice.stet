// Reads the descriptions aloud during the preview, in the browser's own voice.
import browser
import icons { Icon }
import ./pace { spoken_words }
import ./player
import ./project

// Browsers don't say how fast their voices are, so this is a typical speed.
const usual_words_per_minute = 170.0

pub port Voice {
  say(words: Str, words_per_minute: Int)
  hush()
}

pub data BrowserVoice {}

pub BrowserVoice is Voice {
  fn say(self, words: Str, words_per_minute: Int) {
    if not window.supports("speechSynthesis") { return }
    utterance = SpeechSynthesisUtterance(words)
    utterance.rate = F64(words_per_minute) / usual_words_per_minute
    window.speech_synthesis.speak(utterance)
  }

  fn hush(self) {
    if window.supports("speechSynthesis") { window.speech_synthesis.cancel() }
  }
}

var is_on = false
var is_speaking = false

// The event whose description should be heard now.
live due = if @is_on and player.is_playing { player.frame.narration?.event.id } else { none }

// The voice is cut off when its time is up, as the next line of dialogue would cut it off.
task narrate {
  restart on @due

  if replace(edit @is_speaking, false) { Voice.hush() }
  if @due is none { return }
  narration = player.frame.narration else return
  pace = project.film.pace
  words = spoken_words(narration.event.text(narration.cue.wording))
  Voice.say(
    words[pace.words_begun(words, narration.elapsed) - 1..].join("").trim(),
    pace.words_per_minute,
  )
  @is_speaking = true
}

pub view VoiceButton() {
  <button
    class="ghost icon"
    aria-label="Read descriptions aloud"
    data-tip="Read descriptions aloud"
    aria-pressed={@is_on}
    on.click={@is_on = not @is_on}
  >
    <Icon name={if @is_on { icons.volume_2 } else { icons.volume_x }}/>
  </button>
}
