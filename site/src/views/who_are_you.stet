// The question that's asked when a review has been opened from a file.
import avatar { Avatar }
import ../review_file
import ../rules/review { Review }
import ../session
import ../wording

pub view WhoAreYou(review: Review) {
  <main class="flow narrow">
    <hgroup>
      <h1>"Who are you?"</h1>
      <p>
        "These are the reviewers for {wording.quarter(review.directory)}. Your verdicts are recorded under your name."
      </p>
    </hgroup>
    <ul class="list">
      for person in session.reviewers key person {
        name = review.directory.name(person)
        <li>
          <Avatar name={name}/>
          <div>{name}<small>{wording.job_of(review.directory.person(person))}</small></div>
          <button aria-label="I'm {name}" on.click={session.switch_to(person)}>"That's me"</button>
        </li>
      }
    </ul>
    <p><button class="link" on.click={review_file.close(review)}>"I'm not one of them"</button></p>
  </main>
}
