// What the screens of a course share.
import icons { Icon }
import ../../src/state { Phase }

pub view PhaseBadge(phase: Phase) {
  match phase {
    :between_sessions => <span class="badge">"Open"</span>
    :grading => <span class="badge success">"Grading now"</span>
    :closed => <span class="badge primary">"Closed"</span>
  }
}

pub view BackLink(children: view(), ...a) {
  <a class="back screen-only" ...><Icon name={icons.arrow_left}/>children()</a>
}

pub view TagsLink(course_id: Str, session: Int) {
  <a class="button" href="/courses/{course_id}/sessions/{session}/tags">
    <Icon name={icons.tag}/>"Print tags"
  </a>
}
