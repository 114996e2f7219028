// The last step of a course, which can't be undone.
import calls
import locale
import router
import widgets/dialog
import ../../src/closing { Readiness }
import ./warning_list

pub view CloseDialog(readiness: Readiness, on.close) {
  live decision = calls.deciding_on(readiness)

  <dialog.AlertDialog aria-label="Close the course?" on.close={on.close()}>
    <div class="stack">
      <h2>"Close the course?"</h2>
      <p>
        "Trainees will see their results, which numbers were repeats, and the reference grade of each sample that was out. This can't be undone."
      </p>
      if not readiness.untested.is_empty() {
        <p class="alert warning">
          "There will be no verdict for {locale.list(readiness.untested)}, who graded no sample twice."
        </p>
      }
      if readiness.warning_count > 0 {
        <p class="alert warning">
          {warning_list.count_text(readiness.warning_count)}
          " Show the key to read more. A change that's recorded after closing won't alter these results."
        </p>
      }
      <div class="row">
        <button class="end" autofocus on.click={on.close()}>"Not yet"</button>
        <button
          class="primary"
          on.click={
            await Server.closing.close(@decision.seen)
            router.push("/courses/{readiness.course_id}/results")
          }
        >
          "Close and reveal"
        </button>
      </div>
    </div>
  </dialog.AlertDialog>
}
