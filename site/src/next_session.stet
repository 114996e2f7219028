// Laying out the next session: what's on the floor, and what's still on the shelf.
import calls
import icons { Icon }
import widgets/dialog
import ../../src/course_key { KeyRow }
import ../../src/courses { Overview }
import ../../src/laying_out
import ../../src/sessions { Floor }
import ./course_parts { TagsLink }
import ./floor { BaleRow, FloorBale }
import ./shelf { Shelf }

pub view NextSession(course: Overview, rows: List<KeyRow>, session: Int) {
  live bales = floor.bales_in(course, rows, session)

  <header>
    <hgroup>
      <h1>"Lay out session {session}"</h1>
      <p>"Trainees see nothing until you open it, and then only the numbers."</p>
    </hgroup>
    <div class="row">
      if not @bales.is_empty() { <TagsLink course_id={course.id} session={session}/> }
      <OpenButton course={course} session={session} bales={@bales}/>
    </div>
  </header>
  if course.phase is :grading {
    <p class="alert">"You can open this once you've finished session {session - 1}."</p>
  }
  <div class="columns halves">
    <section>
      <header>
        <h2>"On the floor"</h2>
        if not @bales.is_empty() { <p class="muted mix">{floor.describe_mix(@bales)}</p> }
      </header>
      if @bales.is_empty() {
        <p class="empty">"Choose samples from the shelf. Each gets a fresh number."</p>
      }
      <ul class="list floor" tabindex="-1">
        for bale in @bales {
          <BaleRow bale={bale}>
            <button
              class="ghost icon small"
              aria-label="Put back {bale.name}"
              on.click={await Server.laying_out.put_back(course.id, bale.number)}
            >
              <Icon name={icons.x}/>
            </button>
          </BaleRow>
        }
      </ul>
    </section>
    <Shelf course={course} rows={rows} session={session}/>
  </div>
}

view OpenButton(course: Overview, session: Int, bales: List<FloorBale>) {
  live decision = calls.deciding_on(Floor {
    course_id: course.id,
    session,
    numbers: bales.map(bale => bale.number),
    sample_ids: bales.map(bale => copy bale.sample_id),
  })

  <button
    class="primary"
    disabled={bales.is_empty() or course.phase is :grading}
    on.click={
      question: Text = "Open session {session}?"
      detail: Text = "{floor.describe_mix(bales)}. Check that each has its tag, since they can't be changed afterward."
      if await dialog.confirm(question, detail: detail, accept: "Open") {
        await Server.sessions.open(@decision.seen)
      }
    }
  >
    "Open for grading"
  </button>
}
