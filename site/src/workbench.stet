// The steps of the job, each on a tab.
import icons { Icon }
import widgets/tabs
import ./event_editor { EventEditor }
import ./event_list { EventList }
import ./files { ScriptActions }
import ./paste_dialog { PasteDialog }
import ./player
import ./project
import ./scene_table { SceneTable, add_scene_change }
import ./script_view { ScriptView }
import ./sound_table { SoundTable, protect_sound }
import ./timecode { show }

pub table Step | label: Str {
  soundtrack   | "Soundtrack"
  scenes       | "Scenes"
  events       | "Events"
  script       | "Script"
}

var step = Step.events
var is_pasting = false

pub fn go_to(next: Step) { @step = next }

// The preview stops, since the volunteer is about to write. The event goes in the scene that they
// can see, even during a freeze before a change.
pub fn mark_event() {
  player.pause()
  project.add_event(player.frame.picture)
  go_to(:events)
  Window.focus("event-note")
}

pub fn mark_scene_change() {
  player.pause()
  go_to(:scenes)
  add_scene_change(player.frame.film_time)
}

fn open_event(id: Int) {
  player.visit(project.plan.entry(id) else return)
  go_to(:events)
}

pub view Workbench() {
  <div class="workbench">
    <div class="bar">
      <tabs.Tabs
        id="steps"
        aria-label="Steps"
        items={Step.all}
        selected={@step}
        on.select={go_to(value)}
      >
        view label(item) {
          <span class="step-number" aria-hidden="true">"{Int(item) + 1}"</span> {item.label}
        }
      </tabs.Tabs>
      <div class="actions"><StepActions/></div>
    </div>
    <tabs.Panel id="steps" class="panel">
      match @step {
        :soundtrack => <SoundtrackPanel/>
        :scenes => <ScenesPanel/>
        :events => <EventsPanel/>
        :script => <ScriptView on.open_event={open_event(value)}/>
      }
    </tabs.Panel>
    if @is_pasting { <PasteDialog on.close={@is_pasting = false}/> }
  </div>
}

view StepActions() {
  match @step {
    :soundtrack => {
      <button on.click={protect_sound()}><Icon name={icons.shield}/>"Protect a sound"</button>
      <button class="primary" on.click={@is_pasting = true}>
        <Icon name={icons.clipboard_paste}/>"Paste dialogue"
      </button>
    }
    :scenes => {
      <button class="primary" on.click={mark_scene_change()}>
        <Icon name={icons.clapperboard}/>"Mark scene change at {show(player.frame.film_time)}"
      </button>
    }
    :events => {
      <button class="primary" on.click={mark_event()}>
        <Icon name={icons.map_pin_plus}/>"Mark event at {show(player.frame.picture)}"
      </button>
    }
    :script => <ScriptActions/>
  }
}

view SoundtrackPanel() {
  if project.film.sounds.is_empty() {
    <div class="empty">
      <Icon name={icons.captions}/>
      <h2>"No dialogue yet"</h2>
      <p>
        "Set the film's length at the top of the page. Then paste its subtitles or a list of times, and the descriptions will keep clear of every line."
      </p>
    </div>
  } else {
    <SoundTable/>
  }
}

view ScenesPanel() {
  if project.film.scene_changes.is_empty() {
    <div class="empty">
      <Icon name={icons.clapperboard}/>
      <h2>"No scene changes yet"</h2>
      <p>
        "Move the preview to where a scene begins, and mark a change there. Each description will then keep to its own scene."
      </p>
    </div>
  } else {
    <SceneTable/>
  }
}

view EventsPanel() {
  if project.selected is some(entry) {
    <div class="events-panel">
      <EventList/>
      <EventEditor key={entry.event.id} entry={entry}/>
    </div>
  } else {
    <div class="empty">
      <Icon name={icons.eye}/>
      <h2>"No events yet"</h2>
      <p>"Move the preview to a moment that a blind viewer would miss, and mark an event there."</p>
    </div>
  }
}
