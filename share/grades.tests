// Tests write a grade as its letter.
pub fn grade_of(letter: Char) -> Grade {
  Grade.all.first_where(grade => grade.letter == "{letter}") else panic("there's no such grade")
}
