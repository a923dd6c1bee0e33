// How the page works, in a dialog, and a line of welcome over the example.
import icons { Icon }
import widgets/dialog
import widgets/shortcuts
import ./commands
import ./example { example_title }
import ./files
import ./project

var is_open = false

pub fn open() { @is_open = true }

pub view Welcome() {
  if project.is_unreadable {
    <p class="welcome" role="alert">
      "The film that this browser kept can't be read, so here is the example. If you saved a copy, open that."
    </p>
  } else if project.film.title == example_title {
    <p class="welcome">
      "Gap Fitter places spoken descriptions for blind viewers in a film's silences. This is an example: "
      "play it, drag an event along the timeline, or mend the one that doesn't fit."
    </p>
  }
}

pub view Help() {
  <button class="ghost icon" aria-label="Help" data-tip="Help" on.click={open()}>
    <Icon name={icons.circle_question_mark}/>
  </button>
  if @is_open {
    <dialog.Dialog class="help" aria-label="How Gap Fitter works" on.close={@is_open = false}>
      <h2 tabindex="-1" autofocus>"How Gap Fitter works"</h2>
      <div class="parts">
        <Guide/>
        <div>
          <h3>"Keys"</h3>
          <shortcuts.Sheet commands={commands.commands}/>
          <p class="muted">
            "On the timeline, the arrow keys nudge an event by a tenth, or with Shift by a second."
          </p>
        </div>
      </div>
      <footer>
        <button
          on.click={
            @is_open = false
            files.open_example()
          }
        >
          "Open the example"
        </button>
        <button class="primary" on.click={@is_open = false}>"Close"</button>
      </footer>
    </dialog.Dialog>
  }
}

view Guide() {
  <div>
    <h3>"What you do"</h3>
    <ol>
      <li>
        "Set the film's length, paste its dialogue times, and protect any sound that matters."
      </li>
      <li>"Mark each scene change, and name the scene if you like. Names are never spoken."</li>
      <li>
        "Mark each thing that a blind viewer would miss, and write a long and a short wording. "
        "If it stays on screen, give it a “Seen until”, up to a minute later, so that its description can wait for a silence."
      </li>
      <li>"Play the preview, mend what doesn't fit, and send the script to the narrator."</li>
    </ol>
    <h3>"What it keeps to"</h3>
    <ul>
      <li>"A description never overlaps dialogue or a protected sound."</li>
      <li>
        "It stays in the scene where its event is first seen. A freeze at a change holds that scene's picture."
      </li>
      <li>"A surprise, and all that follows it, is never described before it's seen."</li>
      <li>"Each description is placed once, in story order, or listed with the time it lacks."</li>
      <li>
        "The picture freezes only for an event that allows it, and never where two sounds touch."
      </li>
    </ul>
    <h3>"How it chooses"</h3>
    <p>
      "It fits in as many events as it can, the essential ones first. Then it freezes as little as it can, "
      "then it uses long wordings, and then it starts each one as near its event as it can."
    </p>
    <p>
      "To choose for yourself, give an event a “Start at”. Its description starts exactly then, however far that is from the event, "
      "or is listed as not fitting. The rules above still hold, and it can still be crowded out. Clear it to let the page choose again."
    </p>
    <p>"A number counts as one word for each digit, so “1984” takes the time of four."</p>
  </div>
}
