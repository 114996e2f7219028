// Rule 1: results are sealed while their trainee is partway through another of the buyer's courses.
import test_tabs { css }
import server/scenarios { becomes_true }
import ./account { signed_in }
import ./courses
import ./main { play }
import ./mill { Mill, graded_mill, new_mill }
import ./people { invited }
import ./results
import ./samples { add_sample }
import ./training

with scenarios, test_tabs

test "someone on a second course can't look up its references in their results from the first" {
  play(() => {
    spring = graded_mill()
    spring.close()
    fall = spring.another_course("Fall", spring.trainee_id("Bo"))
    fall.start_session(1, ["News"])
    tab = spring.bo.open_tab("/training/{spring.id}")
    expect not tab.received_text().contains("News")
    expect tab.texts(css(".summary h2")) == ["Inconsistent"]
    expect tab.has_text(css(".alert"), "are sealed until that course closes")

    fall.finish_session(1)
    fall.close()
    expect becomes_true(15s, () => tab.is_visible("Why News is C."))
  })
}

test "someone who is taken off a course can't bring its references back from another" {
  play(() => {
    spring = new_mill()
    ann_id = spring.trainee_id("Ann")
    spring.start_session(1, ["News"])
    spring.grade(spring.ann, [("News", :reject)])
    spring.finish_session(1)
    spring.meg.send(Server.courses.unenroll(spring.id, ann_id))

    fall = spring.another_course("Fall", ann_id)
    fall.start_session(1, ["News"])
    fall.finish_session(1)
    fall.close()
    expect spring.ann.send(Server.results.mine(fall.id)).samples.is_empty()
    spring.meg.send(Server.courses.enroll(spring.id, ann_id))
    expect spring.ann.send(Server.results.mine(fall.id)).samples.is_empty()

    spring.close()
    expect spring.ann.send(Server.results.mine(fall.id)).samples.size == 1
  })
}

test "results aren't sealed by a course that hasn't begun, or is a colleague's, or from the buyer" {
  play(() => {
    spring = graded_mill()
    spring.close()
    bo_id = spring.trainee_id("Bo")
    whole = spring.bo.send(Server.results.mine(spring.id))
    expect whole.samples.size == 4

    idas = Mill { ..spring, meg: invited("Ida", :buyer).0 }.another_course("Ida's", bo_id)
    _ = add_sample(idas.meg, "Kraft", :prime)
    idas.start_session(1, ["Kraft"])
    fall = spring.another_course("Fall", bo_id)
    fall.lay_out(1, ["News"])
    expect spring.bo.send(Server.results.mine(spring.id)) == whole

    fall.open_session(1)
    expect spring.bo.send(Server.results.mine(spring.id)).is_sealed
    expect spring.meg.send(Server.results.of_trainee(spring.id, bo_id)) == whole
    expect not spring.ann.send(Server.results.mine(spring.id)).is_sealed

    // He has graded nothing there, so there's nothing to come back to.
    spring.meg.send(Server.courses.unenroll(fall.id, bo_id))
    expect spring.bo.send(Server.results.mine(spring.id)) == whole
  })
}

test "a course waits for a buyer who is demoted or disabled, and she can close it once she's back" {
  is_demoted = each(true, false)
  play(() => {
    (spring, admin) = (graded_mill(), signed_in("admin"))
    spring.close()
    fall = spring.another_course("Fall", spring.trainee_id("Bo"))
    fall.start_session(1, ["News"])
    meg_id = copy admin.send(Server.people.list()).filter(it => it.name == "Meg")[0].id
    (leave, come_back) = if is_demoted {
      (Server.people.set_role(meg_id, :trainee), Server.people.set_role(meg_id, :buyer))
    } else {
      (Server.people.set_disabled(meg_id, true), Server.people.set_disabled(meg_id, false))
    }

    admin.send(leave)
    expect Mill { ..fall, meg: admin }.close() fails e and e.kind is :not_found
    expect fall.bo.send(Server.training.sheet(fall.id)).open is not none
    expect fall.bo.send(Server.results.mine(fall.id)) fails e and e.kind is :forbidden
    expect fall.bo.send(Server.results.mine(spring.id)).is_sealed

    admin.send(come_back)
    resumed = Mill { ..fall, meg: signed_in("meg") }
    resumed.finish_session(1)
    resumed.close()
    expect not fall.bo.send(Server.results.mine(spring.id)).is_sealed
  })
}
