// What a visitor sees above the sign-in form.
import ./floor { Tag }

pub view Welcome() {
  <div class="welcome">
    <div class="tags" aria-hidden="true"><Tag number={417}/>"?"<Tag number={862}/></div>
    <h1>"The Same Bale Twice"</h1>
    <p class="muted">
      "Grade the mill's sample bales. Some will come back under new numbers. Will you agree with yourself?"
    </p>
  </div>
}
