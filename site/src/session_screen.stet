// One session, as the buyer sees it: the next one to lay out, or one that has been opened.
import ../../src/courses
import ../../src/laying_out
import ../../src/sessions
import ./course_parts { BackLink }
import ./layout { Shell }
import ./next_session { NextSession }
import ./opened_session { OpenedSession }

view SessionScreen(id: Text, session: Int) at "/courses/{id}/sessions/{session}" in Shell {
  live course = await Server.courses.overview(id)
  live rows = await Server.laying_out.key(id)
  live progress = await Server.sessions.progress(id, session)

  <title>"Session {session} · {@course.title}"</title>
  <BackLink href="/courses/{id}">{@course.title}</BackLink>
  if @course.sessions.first_where(held => held.number == session) is some(held) {
    <OpenedSession course={@course} rows={@rows} held={held} progress={@progress}/>
  } else if session == @course.sessions.size + 1 and @course.phase != :closed {
    <NextSession course={@course} rows={@rows} session={session}/>
  } else {
    <h1>"This course has no session {session}."</h1>
  }
}
