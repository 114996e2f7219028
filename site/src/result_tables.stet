// The class's results in figures: by trainee, and by sample.
import fields
import extra/data_table
import ../../share/grades { Grade }
import ../../src/results { SampleTally, Standing }
import ../../src/scoring { Score, Verdict }
import ./grade_views { GradeChip }
import ./paged_table { PagedTable }
import ./report { row_key, stage_label }
import ./verdicts { VerdictBadge }

// The averages are here for the table to sort by.
data StandingRow {
  id: Text,
  name: Text,
  score: Score,
  gap: F64?,
  lean: F64?,
  graded: Int,
  last_time: Score?,
}

StandingRow is fields.Fields

pub view StandingTable(course_id: Str, standings: List<Standing>) {
  live rows = standings.map(it => StandingRow {
    id: it.id,
    name: it.name,
    score: it.score,
    gap: verdicts.average_gap(it.score.consistency),
    lean: verdicts.average_lean(it.score.lean),
    graded: verdicts.grade_count(it.score.lean),
    last_time: it.last_time?.score,
  })

  live has_last_time = standings.any(it => it.last_time is not none)
  live columns = [
    data_table.column("name", "Trainee"),
    data_table.column("score.verdict", "Verdict"),
    data_table.column("matches", "Pairs that matched", numeric: true, has_data: false),
    data_table.column("gap", "Average gap"),
    data_table.column("lean", "Lean"),
    data_table.column("graded", "Bales graded"),
    data_table.column("last_time.verdict", "Last time"),
  ].filter(column => @has_last_time or column.field != "last_time.verdict")
  live table = data_table.table(@rows, row => row.id, @columns, default_sort: "name")

  <section class="standings" class.crowded={@has_last_time}>
    <h2>"Trainees"</h2>
    <PagedTable table={@table} label="Trainees" empty="Nobody was on this course.">
      view cell(row, field) {
        match field {
          "name" => <a class="row-link" href="/courses/{course_id}/results/{row.id}">{row.name}</a>
          "score.verdict" => {
            <VerdictBadge verdict={row.score.verdict}/>
            if verdicts.is_thin(row.score.consistency) {
              <small class="muted">" few repeats"</small>
            }
          }
          "matches" => "{verdicts.matches_text(row.score.consistency)}"
          "gap" => "{verdicts.gap_text(row.score.consistency)}"
          "lean" => "{verdicts.lean_text(row.score.lean)}"
          "last_time.verdict" => if row.last_time is some(score) {
            <div class="with-badge">
              <VerdictBadge verdict={score.verdict}/>" "
              <span>{verdicts.gap_text(score.consistency)}</span>
            </div>
          } else {
            "–"
          }
          else => "{row.graded}"
        }
      }
    </PagedTable>
  </section>
}

pub view TallyTable(samples: List<SampleTally>) {
  live columns = [
    data_table.column("name", "Sample", cell_class: "wrap"),
    data_table.column("reference", "Reference"),
    data_table.column("times_out", "Times out"),
    data_table.column("given", "Grades given", has_data: false),
  ]

  // A sample's stages come in order, and share a name, so sorting by that keeps them so.
  live table = data_table.table(
    samples,
    it => row_key(it.name, it.from_session),
    @columns,
    default_sort: "name",
  )

  <section class="tallies">
    <hgroup>
      <h2>"Samples"</h2>
      <p>"If most of the class missed one the same way, it may have changed on the shelf."</p>
    </hgroup>
    <PagedTable table={@table} label="Samples">
      view cell(sample, field) {
        match field {
          "name" => <div class="with-badge">
            <span class="name">{stage_label(sample.name, sample.from_session)}</span>
            if drift(sample) is some(warning) { " " <span class="badge warning">{warning}</span> }
          </div>
          "reference" => <GradeChip grade={sample.reference}/>
          "times_out" => "{sample.times_out}"
          else => <GradeCounts given={sample.given}/>
        }
      }
    </PagedTable>
  </section>
}

// One or two grades say more about the trainee than about the sample.
fn drift(sample: SampleTally) -> Str? {
  (given, reference) = (sample.given, sample.reference.points)
  if given.size < 3 { return none }
  if 2 * given.count(grade => grade.points < reference) > given.size {
    return "Mostly graded lower"
  }

  if 2 * given.count(grade => grade.points > reference) > given.size {
    return "Mostly graded higher"
  }

  none
}

view GradeCounts(given: List<Grade>) {
  <div class="counts">
    for grade in Grade.all {
      count = given.count(other => other == grade)
      if count > 0 {
        <span class="grade-{grade.name}" style.flex-grow="{count}">"{grade.letter}×{count}"</span>
      }
    }
  </div>
}
