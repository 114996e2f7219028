// What the screens of a course share.
import icons { Icon }
import ../../src/state { Phase }

pub view PhaseBadge(phase: Phase) {
  match phase {
    :between_sessions => <span class="badge">"Open"</span>
    :grading => <span class="badge success">"Grading now"</span>
    :closed => <span class="badge primary">"Closed"</span>
  }
}

pub view BackLink(children: view(), ...a) {
  <a class="back" ...><Icon name={icons.arrow_left}/>children()</a>
}
