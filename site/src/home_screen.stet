// The first screen, which lists someone's courses.
import icons { Icon }
import router
import ../../src/account
import ../../src/courses
import ../../src/state { Phase }
import ../../src/training
import ./course_parts { PhaseBadge }
import ./layout { Shell }

view HomeScreen() at "/" in Shell {
  live is_buyer = await Server.account.is_buyer()
  live taken = await Server.training.my_courses()

  <title>"Courses"</title>
  <h1>"Courses"</h1>
  if @is_buyer {
    <CoursesToRun/>
    if not @taken.is_empty() { <h2>"As a trainee"</h2> }
  } else if @taken.is_empty() {
    <p class="empty">"You aren't on a course yet. Ask your senior buyer to add you to one."</p>
  }
  <ul class="course-cards">
    for course in @taken {
      <CourseCard href="/training/{course.id}" title={course.title} phase={course.phase}>
        "With {course.buyer}"
      </CourseCard>
    }
  </ul>
}

view CoursesToRun() {
  live listed = Server.courses.list()

  <form
    class="row new-course"
    on.submit={
      id = await Server.courses.add(form)
      form.reset()
      router.push("/courses/{id}")
    }
  >
    <div>
      <input name="title" aria-label="New course" placeholder="Name a new course" required/>
    </div>
    <button class="primary"><Icon name={icons.plus}/>"Start course"</button>
  </form>
  if @listed is some(listed) {
    if listed.is_empty() { <HowItWorks/> }
    <ul class="course-cards">
      for course in listed {
        <CourseCard href="/courses/{course.id}" title={course.title} phase={course.phase}>
          {course.trainee_count.with_noun("trainee", "trainees")}
          " · {course.session_count.with_noun("session", "sessions")}"
        </CourseCard>
      }
    </ul>
  }
}

view CourseCard(href: Href, title: Str, phase: Phase, children: view()) {
  <li>
    <a class="card" href={href} aria-label={title}>
      <h2>{title}</h2>
      <p class="muted">children()</p>
      <PhaseBadge phase={phase}/>
    </a>
  </li>
}

view HowItWorks() {
  <ol class="steps">
    <li>
      <h2>"Keep some samples"</h2>
      <p>
        "Add your bales under " <a href="/samples">"Samples"</a> ", with their reference grades."
      </p>
    </li>
    <li>
      <h2>"Lay them out, twice"</h2>
      <p>"Each session's bales get fresh numbers. Only you know which have been out before."</p>
    </li>
    <li>
      <h2>"Close the course"</h2>
      <p>"See who is steadily strict or generous, and who disagrees with themselves."</p>
    </li>
  </ol>
}
