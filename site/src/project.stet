// The film that's being worked on, which is saved in the browser, and its plan.
import storage
import ./example { example_film }
import ./film { read_film }
import ./plan { fit }

live store = storage.slot("film", example_film(), from_text: read_film)
var chosen_id = 0

pub live film = @store.value
pub live plan = fit(@film)

// While there are any events, one of them is selected.
pub live selected = @plan.entry(@chosen_id) else @plan.entries.first()

pub fn select(id: Int) { @chosen_id = id }
