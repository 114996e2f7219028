// One session, as the buyer sees it: the next one to lay out, or one that has been opened.
import locale
import ../../src/courses { HeldSession, Overview }
import ../../src/laying_out { KeyRow }
import ./course_parts { BackLink, TagsLink }
import ./floor { BaleRow }
import ./layout { Shell }
import ./next_session { NextSession }
import ../../src/sessions

view SessionScreen(id: Text, session: Int) at "/courses/{id}/sessions/{session}" in Shell {
  live course = await Server.courses.overview(id)
  live rows = await Server.laying_out.key(id)

  <title>"Session {session} · {@course.title}"</title>
  <BackLink href="/courses/{id}">{@course.title}</BackLink>
  if @course.sessions.first_where(held => held.number == session) is some(held) {
    <OpenedSession course={@course} rows={@rows} held={held}/>
  } else if session == @course.sessions.size + 1 and @course.phase != :closed {
    <NextSession course={@course} rows={@rows} session={session}/>
  } else {
    <h1>"This course has no session {session}."</h1>
  }
}

view OpenedSession(course: Overview, rows: List<KeyRow>, held: HeldSession) {
  live bales = floor.bales_in(rows, held.number)

  <header>
    <hgroup>
      <h1>"Session {held.number}"</h1>
      <p>
        if held.is_open { "Open for grading" } else { "Finished" }
        " · {locale.moment_date(held.opened_at)}"
      </p>
    </hgroup>
    <div class="row">
      if held.is_open {
        <TagsLink course_id={course.id} session={held.number}/>
        <button
          class="primary"
          on.click={await Server.sessions.set_open(course.id, held.number, false)}
        >
          "Finish session"
        </button>
      } else if held.number == course.sessions.size and course.phase != :closed {
        <button on.click={await Server.sessions.set_open(course.id, held.number, true)}>
          "Reopen session"
        </button>
      }
    </div>
  </header>
  <section>
    <header><h2>"Which is which"</h2><p class="muted mix">{floor.describe_mix(@bales)}</p></header>
    <ul class="list floor">
      for bale in @bales { <BaleRow bale={bale}></BaleRow> }
    </ul>
  </section>
}
