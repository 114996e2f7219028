// A closed course's results, as its buyer sees them.
import icons { Icon }
import locale
import ../../src/courses
import ../../src/results { Standing }
import ../../src/scoring { Verdict }
import ./class_map { ClassMap }
import ./course_parts { BackLink }
import ./layout { Shell }
import ./report { TraineeReport }
import ./result_tables { StandingTable, TallyTable }
import ./verdicts { Method }

view ClassScreen(id: Text) at "/courses/{id}/results" in Shell {
  live course = await Server.courses.overview(id)
  live class = await Server.results.of_class(id)

  <title>"Results · {@course.title}"</title>
  <BackLink href="/courses/{id}">{@course.title}</BackLink>
  <header>
    <hgroup>
      <h1>"Results"</h1>
      <p>
        "Closed on {locale.moment_date(@class.closed_at)}. Each trainee can see only their own."
      </p>
    </hgroup>
    <button class="screen-only" on.click={Window.print()}>
      <Icon name={icons.printer}/>"Print"
    </button>
  </header>
  <div class="picture">
    <div class="groups">
      for verdict in Verdict.all {
        members = @class.standings.filter(standing => standing.score.verdict == verdict)
        if not members.is_empty() or verdict is not (:scattered | :untested) {
          <Group course_id={id} verdict={verdict} members={members}/>
        }
      }
    </div>
    <ClassMap standings={@class.standings}/>
  </div>
  <StandingTable course_id={id} standings={@class.standings}/>
  <TallyTable samples={@class.samples}/>
  <Method/>
}

view Group(course_id: Str, verdict: Verdict, members: List<Standing>) {
  <div class="group verdict-{verdict.name}">
    <h2>{verdicts.title(verdict)}</h2>
    if members.is_empty() { <p class="muted">"Nobody"</p> }
    <ul>
      for member in members {
        <li><a href="/courses/{course_id}/results/{member.id}">{member.name}</a></li>
      }
    </ul>
    if not members.is_empty() {
      <small class="muted wide-only">{verdicts.meaning(verdict)}</small>
    }
  </div>
}

view TraineeScreen(id: Text, trainee_id: Text) at "/courses/{id}/results/{trainee_id}" in Shell {
  live course = await Server.courses.overview(id)
  live report = await Server.results.of_trainee(id, trainee_id)

  <title>"{@report.trainee} · {@course.title}"</title>
  <BackLink href="/courses/{id}/results">"Results"</BackLink>
  <hgroup><h1>{@report.trainee}</h1><p>{@course.title}</p></hgroup>
  <TraineeReport report={@report}/>
}
