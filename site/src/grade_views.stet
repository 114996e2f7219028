// How a grade is drawn.
import ../../share/grades { Grade }

pub view GradeChip(grade: Grade) {
  <span class="grade grade-{grade.name}">{grade.letter}</span>
}

pub view NamedGrade(grade: Grade) {
  <span class="named-grade"><GradeChip grade={grade}/>" {grade.title}"</span>
}
