// One trainee's results. They and their buyer see the same, unless the trainee's are sealed or
// their last time was with another buyer.
import locale
import ../../src/results { LastTime, Look, Report, SampleReport }
import ../../src/scoring { Score }
import ./floor { Tag }
import ./grade_views { GradeChip, NamedGrade }
import ./verdicts { Method, VerdictBadge }

pub view TraineeReport(report: Report) {
  live repeated = report.samples.filter(sample => spread(sample) is not none)
  live others = report.samples.filter(sample => spread(sample) is none)

  <Summary score={report.score}/>
  if report.last_time is some(last_time) { <LastTimeLine last_time={last_time}/> }
  if report.is_sealed {
    <p class="alert">
      "You've begun another of this buyer's courses, which may use the same samples. So your grades for each sample, and its reference grade, are sealed until that course closes."
    </p>
  }
  if not @repeated.is_empty() {
    <section>
      <hgroup><h2>"The same bale twice"</h2><p>"The widest differences come first."</p></hgroup>
      <ul class="samples repeated">
        for sample in @repeated.sorted_by(it => -(spread(it) else 0))
            key row_key(sample.name, sample.from_session) {
          <SampleCard sample={sample}/>
        }
      </ul>
    </section>
  }
  if not @others.is_empty() {
    <section>
      <hgroup>
        <h2>"Graded once, or not at all"</h2><p>"These are left out of consistency."</p>
      </hgroup>
      <ul class="samples others">
        for sample in @others key row_key(sample.name, sample.from_session) {
          <SampleCard sample={sample}/>
        }
      </ul>
    </section>
  }
  if not report.left_out.is_empty() {
    numbers = report.left_out.map(number => "{number}")
    <p class="muted">"The buyer left {locale.list(numbers)} out of everyone's results."</p>
  }
  <Method/>
}

pub fn stage_label(name: Str, from_session: Int?) -> Text {
  session = from_session else return name
  "{name} · from session {session}"
}

// Tells a stage's card or row from the others. The label won't do for this, since another sample
// could have it as a name.
pub fn row_key(name: Str, from_session: Int?) -> Text { "{from_session else 0} {name}" }

// How far apart a sample's highest and lowest grades are. It's none unless there are two.
fn spread(sample: SampleReport) -> Int? {
  points = sample.looks.filter_map(look => look.grade?.points)
  if points.size < 2 { return none }
  (try points.max()) - (try points.min())
}

view Summary(score: Score) {
  live lean = score.lean

  <div class="summary verdict-{score.verdict.name}">
    <h2>{verdicts.title(score.verdict)}</h2>
    <p>{verdicts.meaning(score.verdict)}</p>
    if verdicts.is_thin(score.consistency) {
      <small>
        "Only {score.consistency.samples.with_noun("sample was", "samples were")} graded more than once, so take this as a hint."
      </small>
    }
  </div>
  <dl class="stats">
    <div>
      <dt>"Pairs that matched"</dt>
      <dd>{verdicts.matches_text(score.consistency)}</dd>
      <dd>"from {score.consistency.samples.with_noun("repeated sample", "repeated samples")}"</dd>
    </div>
    <div>
      <dt>"Average gap"</dt>
      <dd>{verdicts.gap_text(score.consistency)}</dd>
      <dd>"grades between two looks at one sample"</dd>
    </div>
    <div>
      <dt>"Lean from the reference"</dt>
      <dd>{verdicts.lean_text(@lean)}</dd>
      <dd>"{@lean.below} below, {@lean.equal} equal, {@lean.above} above"</dd>
    </div>
  </dl>
}

view LastTimeLine(last_time: LastTime) {
  live score = last_time.score

  <p class="last-time">
    <b>"Last time"</b>
    " "
    <span>"{last_time.title}, closed on {locale.moment_date(last_time.closed_at)}"</span>
    " "
    <span class="with-badge">
      <VerdictBadge verdict={@score.verdict}/>
      if verdicts.is_thin(@score.consistency) { <small class="muted">" only a hint"</small> }
    </span>
    " "
    <span><span class="muted">"Average gap "</span>{verdicts.gap_text(@score.consistency)}</span>
    " "
    <span><span class="muted">"Lean "</span>{verdicts.lean_text(@score.lean)}</span>
  </p>
}

view SampleCard(sample: SampleReport) {
  <li class="card">
    <div class="heading">
      <h3>{stage_label(sample.name, sample.from_session)}</h3>
      match spread(sample) {
        none => {}
        some(0) => <span class="badge success">"Same grade"</span>
        some(steps) => <span class="badge danger">
          "{steps.with_noun("grade", "grades")} apart"
        </span>
      }
    </div>
    <ol class="looks">
      for look in sample.looks { <LookRow look={look}/> }
    </ol>
    <div class="reference">
      <p><span class="muted">"Reference "</span><NamedGrade grade={sample.reference}/></p>
      if not sample.reasons.is_blank() { <small class="muted">{sample.reasons}</small> }
    </div>
  </li>
}

view LookRow(look: Look) {
  <li>
    <Tag number={look.number}/>
    <div>
      "Session {look.session}"
      if not look.note.is_blank() { <q>{look.note}</q> }
    </div>
    if look.grade is some(grade) {
      <GradeChip grade={grade}/>
    } else {
      <span class="muted">"Not graded"</span>
    }
  </li>
}
