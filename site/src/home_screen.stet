// The first screen, which lists someone's courses.
import icons { Icon }
import router
import ../../src/account
import ../../src/courses { ListedCourse }
import ./course_parts { PhaseBadge }
import ./layout { Shell }

view HomeScreen() at "/" in Shell {
  live is_buyer = await Server.account.is_buyer()

  <title>"Courses"</title>
  <h1>"Courses"</h1>
  if @is_buyer { <CoursesToRun/> }
}

view CoursesToRun() {
  live listed = Server.courses.list()

  <form
    class="row new-course"
    on.submit={
      id = await Server.courses.add(form)
      form.reset()
      router.push("/courses/{id}")
    }
  >
    <div>
      <input name="title" aria-label="New course" placeholder="Name a new course" required/>
    </div>
    <button class="primary"><Icon name={icons.plus}/>"Start course"</button>
  </form>
  if @listed is some(listed) {
    if listed.is_empty() { <HowItWorks/> }
    <ul class="course-cards">
      for course in listed { <CourseCard course={course}/> }
    </ul>
  }
}

view CourseCard(course: ListedCourse) {
  <li>
    <a class="card" href="/courses/{course.id}" aria-label={course.title}>
      <h2>{course.title}</h2>
      <p class="muted">
        {course.trainee_count.with_noun("trainee", "trainees")}
        " · {course.session_count.with_noun("session", "sessions")}"
      </p>
      <PhaseBadge phase={course.phase}/>
    </a>
  </li>
}

view HowItWorks() {
  <ol class="steps">
    <li>
      <h2>"Keep some samples"</h2>
      <p>
        "Add your bales under " <a href="/samples">"Samples"</a> ", with their reference grades."
      </p>
    </li>
    <li>
      <h2>"Lay them out, twice"</h2>
      <p>"Each session's bales get fresh numbers. Only you know which have been out before."</p>
    </li>
    <li>
      <h2>"Close the course"</h2>
      <p>"See who is steadily strict or generous, and who disagrees with themselves."</p>
    </li>
  </ol>
}
