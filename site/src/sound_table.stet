// The dialogue and the protected sounds, each of which can be corrected where it stands.
import icons { Icon }
import extra/data_table
import widgets/toasts
import ./film { Sound, SoundKind }
import ./player
import ./project { update_sound }
import ./time_field { TimeField }
import ./timecode { Time, longest_film, show, tenths_per_second }

pub view SoundTable() {
  live columns = [
    data_table.column("start", "Starts", width: 104),
    data_table.column("end", "Ends", width: 96),
    data_table.column("kind", "Kind", width: 176),
    data_table.column("text", "What's heard", sortable: false),
    data_table.actions_column("Delete"),
  ]
  live table = data_table.table(
    project.film.sounds,
    sound => "{sound.id}",
    @columns,
    default_sort: "start",
    is_paged: false,
  )

  <data_table.Table
    table={@table}
    label="Dialogue and protected sounds"
    id="sound-table"
    class="sound-table"
    cards={false}
  >
    view cell(sound, field) { <SoundCell sound={sound} field={field}/> }
  </data_table.Table>
}

view SoundCell(sound: Sound, field: Str) {
  name = "the sound at {show(sound.start)}"

  match field {
    "start" => <TimeField
      aria-label="Start of {name}"
      time={sound.start}
      rounding={:earlier}
      on.set={set_start(sound, value)}
    />
    "end" => <TimeField
      aria-label="End of {name}"
      time={sound.end}
      rounding={:later}
      on.set={set_end(sound, value)}
    />
    "kind" => {
      <select
        aria-label="Kind of {name}"
        value={sound.kind}
        on.change={update_sound(Sound { ..sound, kind: value })}
      >
        for kind in SoundKind.all { <option value={kind.name}>{kind.label}</option> }
      </select>
    }
    "text" => {
      <input
        id="sound-{sound.id}"
        aria-label="Words of {name}"
        autocomplete="off"
        value={sound.text}
        on.input={update_sound(Sound { ..sound, text: value }, control: :focused)}
      />
    }
    else => {
      <button
        class="ghost icon small"
        aria-label="Delete {name}"
        on.click={project.update(it => it.remove_sound(sound.id))}
      >
        <Icon name={icons.trash}/>
      </button>
    }
  }
}

// A start that's past the end moves the whole sound, so the two can be typed in their usual order.
fn set_start(sound: Sound, start: Time) {
  end = if start < sound.end { sound.end } else { start + sound.end - sound.start }
  if end > longest_film { return project.say_too_long() }
  update_sound(Sound { ..sound, start, end })
}

fn set_end(sound: Sound, end: Time) {
  if end <= sound.start {
    return toasts.show("A sound has to end after it starts.", kind: :error)
  }

  update_sound(Sound { ..sound, end })
}

// Protects a second from the playhead on, or else the film's last, for the volunteer to name and
// adjust.
pub fn protect_sound() {
  player.pause()
  start = min(player.frame.film_time, max(project.film.length - tenths_per_second, 0))
  project.update(it => it.add_sound(Sound {
    start,
    end: start + tenths_per_second,
    kind: :protected,
  }))

  // The table draws only the rows in view, and the new one has to be there to take the focus.
  added = project.film.sounds.last() else return
  Window.reveal_row("sound-table", "{added.id}")
  Window.focus("sound-{added.id}")
}
