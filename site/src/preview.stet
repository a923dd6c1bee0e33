// The film as text: what's seen, what's heard, and the narrator's words as they're spoken.
import icons { Icon }
import ./film { Sound }
import ./pace { spoken_words }
import ./playback { Narration, on_screen }
import ./player
import ./project
import ./scenes { scene_at }
import ./timecode { show, show_length }
import ./voice { VoiceButton }

pub view Preview() {
  <section class="preview" aria-label="Preview">
    <Screen/>
    <Transport/>
  </section>
}

view Screen() {
  live frame = player.frame
  live latest = on_screen(project.plan, @frame.picture)
  live scene = scene_at(project.film.scene_changes, @frame.picture)

  <div class="screen" class.frozen={@frame.freeze_left > 0}>
    <div class="overlay">
      <span class="film-time">"Film {show(@frame.film_time)}"</span>
      if @scene is some(scene) { <span class="scene-name">{scene.name}</span> }
      if @frame.freeze_left > 0 {
        <span class="freeze-left">
          <Icon name={icons.snowflake}/>"Frozen, {show_length(@frame.freeze_left)} left"
        </span>
      }
    </div>
    <div class="picture">
      if @latest is some(event) {
        <small>"On screen"</small>
        <p>{event.name()}</p>
      } else {
        <small>"Text preview"</small>
        <p>{project.film.name()}</p>
      }
    </div>
    <div class="captions">
      for sound in @frame.heard { <Caption sound={sound}/> }
      if @frame.narration is some(narration) { <NarratorCaption narration={narration}/> }
    </div>
  </div>
}

view Caption(sound: Sound) {
  <p class="caption {sound.kind.name}">
    if sound.kind == :protected { "[{sound.caption()}]" } else { {sound.caption()} }
  </p>
}

// Each word lights up when the narrator would reach it.
view NarratorCaption(narration: Narration) {
  live words = spoken_words(narration.event.text(narration.cue.wording))
  live begun = project.film.pace.words_begun(@words, narration.elapsed)

  <p class="caption narrator">
    for position, word in @words key position {
      <span class.said={position < @begun}>{word}</span>
    }
  </p>
}

view Transport() {
  <div class="transport">
    <button
      class="play"
      aria-label={if player.is_playing { "Pause" } else { "Play" }}
      on.click={player.play_or_pause()}
    >
      <Icon name={if player.is_playing { icons.pause } else { icons.play }}/>
    </button>
    <input
      type="range"
      aria-label="Position"
      aria-valuetext={show(player.running_time)}
      min="0"
      max={player.length}
      value={player.running_time}
      on.input={player.seek(value)}
    />
    <span class="clock">"{show(player.running_time)} / {show(player.length)}"</span>
    <VoiceButton/>
  </div>
}
