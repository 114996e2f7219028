// "A first course" in README.md, step by step. Change the two together.
import test_tabs { BrowserTab, css, open_tab }
import server/scenarios { becomes_true, checkpoint }
import ./account { mailed_code, sign_in_by_form }
import ./main { play }

with scenarios, test_tabs

// Steps 2 to 5. Returns Ann's tab.
fn set_up(yours: BrowserTab) -> BrowserTab {
  yours.click(css("nav a", text: "Samples"))
  yours.click("Add samples")
  yours.type("Name on the shelf", "Cartons")
  yours.type("Reference grade", "good")
  for label in ["Add", "Done", "People"] { yours.click(label) }

  since = checkpoint()
  yours.type("Their name", "Ann")
  yours.type("Their email", "ann@example.com")
  yours.click("Invite")
  anns = open_tab("/reset#{mailed_code("ann", since)}", browser: "private")
  anns.type("Password", "her-own-password")
  for label in ["Set password", "Sign in with it"] { anns.click(label) }
  sign_in_by_form(anns, "ann", "her-own-password")

  yours.click("Courses")
  yours.type("New course", "Spring")
  yours.click("Start course")
  yours.type("Add a trainee", "Ann")
  yours.press("enter")
  anns
}

test "the README's example ends with the verdict that it gives" {
  (second_grade, due) = each(
    ("C, Fair", ["Steadily too strict", "1 of 1", "0.00", "1.00 below"]),
    ("B, Good", ["Inconsistent", "0 of 1", "1.00", "0.50 below"]),
  )

  play(() => {
    yours = open_tab("/")
    sign_in_by_form(yours, "admin", "a-password")
    anns = set_up(yours)
    expect becomes_true(15s, () => anns.is_visible("Spring"))
    anns.click("Spring")
    for held, grade in ["C, Fair", second_grade] {
      for label in ["Lay out session {held + 1}", "Lay out Cartons", "Open for grading", "Open"] {
        yours.click(label)
      }

      expect becomes_true(15s, () => anns.is_visible("0 of 1 graded and saved"))
      anns.click("{grade}, for {anns.texts(css(".tag"))[0]}")
      expect becomes_true(15s, () => yours.is_visible("1 of 1"))
      for label in ["Finish session", "Spring"] { yours.click(label) }
    }

    for label in ["Close course", "Close and reveal"] { yours.click(label) }
    expect yours.texts(css(".standings .verdict")) == [due[0]]
    expect becomes_true(15s, () => anns.has_text(css("main"), "take this as a hint"))
    expect anns.texts(css(".summary h2, .stats dd:nth-of-type(1)")) == due.map(it => Text(it))
  })
}
