// The warnings that a sample may have changed on the shelf.
import ../../share/session_ids { SessionId }
import ../../src/warnings { Shift, Warning }
import ./stages { ChangeDialog }

pub fn count_text(count: Int) -> Text {
  "{count.with_noun("warning", "warnings")} that a sample may have changed on the shelf."
}

// Trainees may be looking over her shoulder, so until `is_shown` this only counts them.
pub view WarningList(course_id: Str, warnings: List<Warning>, is_shown: Bool) {
  var chosen: Warning? = none

  if not warnings.is_empty() {
    <p class="alert warning">
      {count_text(warnings.size)}
      if not is_shown { " Show the key to read more." }
    </p>
    if is_shown {
      <ul class="list warnings">
        for warning in warnings {
          <li>
            <p>{describe(warning)}</p>
            <button
              class="small screen-only"
              aria-label="Record a change from session {warning.later_session} to {warning.name}"
              on.click={@chosen = warning}
            >
              "Record a change from session {warning.later_session}"
            </button>
          </li>
        }
      </ul>
    }
  }
  if @chosen is some(chosen) {
    <ChangeDialog
      sample_id={chosen.sample_id}
      name={chosen.name}
      from={SessionId { course_id, session: chosen.later_session }}
      on.close={@chosen = none}
    />
  }
}

fn describe(warning: Warning) -> Text {
  Shift { direction, moved, graded_both } = warning.shift
  "{moved} of {graded_both} graded {warning.name} {direction.name} in session {warning.later_session} than in session {warning.earlier_session}."
}
