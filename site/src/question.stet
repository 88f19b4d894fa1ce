// The question that comes before a sausage is replaced.
import widgets/dialog
import ./dealing
import ./rules/week { Week, first_seed }
import ./today

// What was showing when it was asked. Another tab may play on while the question is up.
var asked_about: Week? = none

pub fn ask() { @asked_about = today.week }

fn close() { @asked_about = none }

pub view SausageQuestion() {
  seen = @asked_about else return

  <dialog.AlertDialog
    aria-label="Start on a new sausage?"
    aria-describedby="stakes"
    on.close={close()}
  >
    <h2>"Start on a new sausage?"</h2>
    <p id="stakes">"You'll lose any cuts that you've made today, and keep your stars."</p>
    <footer>
      // This comes first and gets the focus, so a double Enter changes nothing.
      <button on.click={close()}>"Cancel"</button>
      if seen.round().seed != first_seed {
        <button
          on.click={
            dealing.go_back_to_first(seen)
            close()
          }
        >
          "Back to the first sausage"
        </button>
      }

      <button
        class="primary"
        on.click={
          dealing.stuff_another(seen)
          close()
        }
      >
        "Start over"
      </button>
    </footer>
  </dialog.AlertDialog>
}
