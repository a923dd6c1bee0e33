// The scene changes, each of which can be named, retimed or deleted where it stands.
import icons { Icon }
import extra/data_table
import widgets/toasts
import ./film { SceneChange }
import ./project
import ./scenes { numbered }
import ./time_field { TimeField }
import ./timecode { Time, show }

pub view SceneTable() {
  live columns = [
    data_table.column("at", "Begins", width: 104),
    data_table.column("name", "Name", sortable: false),
    data_table.actions_column("Delete"),
  ]
  live table = data_table.table(
    project.film.scene_changes,
    change => "{change.id}",
    @columns,
    default_sort: "at",
    is_paged: false,
  )

  <data_table.Table table={@table} label="Scene changes" class="scene-table" cards={false}>
    // The table would draw only the rows in view, and a new one has to be there to take the focus.
    view body() {
      for index, row in @table.page key row.id {
        <data_table.TableRow table={@table} index={index} row={row} cell={SceneCell}/>
      }
    }
  </data_table.Table>
}

view SceneCell(change: SceneChange, field: Str) {
  time = show(change.at)

  match field {
    "at" => <TimeField
      aria-label="Time of the scene change at {time}"
      time={change.at}
      rounding={:later}
      on.set={retime(change.id, value)}
    />
    "name" => {
      <input
        id="scene-{change.id}"
        aria-label="Name of the scene at {time}"
        autocomplete="off"
        placeholder={numbered(project.film.scene_changes, change.at)}
        value={change.name}
        on.input={project.update(it => it.name_scene(change.id, value), control: :focused)}
      />
    }
    else => {
      <button
        class="ghost icon small"
        aria-label="Delete the scene change at {time}"
        on.click={project.update(it => it.remove_scene_change(change.id))}
      >
        <Icon name={icons.trash}/>
      </button>
    }
  }
}

fn retime(id: Int, at: Time) {
  if not project.try_update(it => it.move_scene_change(id, at)) { say_taken(at) }
}

// Adds a change for the volunteer to name.
pub fn add_scene_change(at: Time) {
  if not project.try_update(it => it.add_scene_change(SceneChange { at })) { return say_taken(at) }
  if project.film.scene_changes.last() is some(added) { Window.focus("scene-{added.id}") }
}

fn say_taken(at: Time) {
  toasts.show("There's already a scene change at {show(at)}.", kind: :error)
}
