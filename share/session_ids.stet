// One session of one course. It's also text, so that a form can offer it as a choice.

pub data SessionId { course_id: Text, session: Int }

pub SessionId is Shown {
  fn text(self) -> Text { "{@course_id}/{@session}" }
}

pub SessionId is FromText {
  fn read(text: Str) -> SessionId? {
    (course_id, session) = text.cut_last('/')
    SessionId { course_id, session: try session?.to_int() }
  }
}
