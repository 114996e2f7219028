// A course, as one of its trainees sees it.
import locale
import ../../src/results
import ../../src/training { PastSession }
import ./course_parts { BackLink }
import ./grading_sheet { GradingSheet }
import ./layout { Shell }
import ./report { TraineeReport }

view TrainingScreen(id: Text) at "/training/{id}" in Shell {
  live sheet = await Server.training.sheet(id)

  <title>{@sheet.course.title}</title>
  <BackLink href="/">"Courses"</BackLink>
  <hgroup><h1>{@sheet.course.title}</h1><p>"With {@sheet.course.buyer}"</p></hgroup>
  if @sheet.course.phase is :closed {
    <MyResults id={id}/>
  } else if @sheet.open is some(open) {
    <GradingSheet course_id={id} session={open}/>
  } else {
    <p class="empty">"No session is open. The bales will appear here as soon as one is."</p>
  }
  if @sheet.course.phase != :closed and not @sheet.past.is_empty() {
    <PastSessions past={@sheet.past}/>
  }
}

view MyResults(id: Text) {
  live report = Server.results.mine(id)

  if @report is some(report) { <TraineeReport report={report}/> }
}

view PastSessions(past: List<PastSession>) {
  <section>
    <hgroup>
      <h2>"Finished sessions"</h2>
      <p>"Your grades are sealed until the course closes, so that you judge each bale afresh."</p>
    </hgroup>
    <ul class="list past">
      for session in past {
        <li>
          <div>
            "Session {session.number}" <small>{locale.moment_date(session.opened_at)}</small>
          </div>
          <span>"You graded {session.graded} of {session.bale_count}"</span>
        </li>
      }
    </ul>
  </section>
}
