// The events on the timeline.
import icons { Icon }
import ./plan { Entry }
import ./player
import ./project
import ./scale { percent_of }
import ./timecode { show }

pub view Pins() {
  <div class="pins">
    for entry in project.plan.entries key entry.event.id { <Pin entry={entry}/> }
  </div>
}

view Pin(entry: Entry) {
  <button
    class="plain pin {entry.event.importance.name}"
    class.placed={entry.outcome is :placed(_)}
    class.lacking={entry.outcome is :left_out(_)}
    aria-label="{entry.event.name()} at {show(entry.event.at)}"
    aria-current={project.is_selected(entry.event.id)}
    style.left="{percent_of(entry.event.at, project.film.length)}%"
    on.click={player.visit(entry)}
  >
    match entry.outcome {
      :placed(_) => <Icon name={if entry.event.is_surprise { icons.zap } else { icons.eye }}/>
      :left_out(_) => <Icon name={icons.x}/>
      :unwritten => <Icon name={icons.pencil}/>
    }
  </button>
}
