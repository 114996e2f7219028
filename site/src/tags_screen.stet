// A session's tags, to print and tie on. They show nothing but the numbers, in ascending order.
import icons { Icon }
import ../../src/courses
import ../../src/laying_out
import ./course_parts { BackLink }
import ./floor
import ./layout { Shell }

view TagsScreen(id: Text, session: Int) at "/courses/{id}/sessions/{session}/tags" in Shell {
  live course = await Server.courses.overview(id)
  live rows = await Server.laying_out.key(id)
  live bales = floor.bales_in(@course, @rows, session)

  <title>"Tags for session {session}"</title>
  <BackLink href="/courses/{id}/sessions/{session}">"Session {session}"</BackLink>
  <header class="screen-only">
    <hgroup>
      <h1>"Tags for session {session}"</h1>
      <p>"These give nothing away. Take off any old tags before you tie them on."</p>
    </hgroup>
    <button class="primary" on.click={Window.print()}><Icon name={icons.printer}/>"Print"</button>
  </header>
  if @bales.is_empty() { <p class="empty">"Nothing is laid out for this session."</p> }
  <ul class="tags">
    for bale in @bales {
      <li><b>{bale.number}</b><small>"{@course.title} · Session {session}"</small></li>
    }
  </ul>
}
