// The menu for changing reviewer, and for saving or closing the review.
import avatar { Avatar }
import icons { Icon }
import widgets/menus
import ../review_file
import ../rules/queue { queue_for }
import ../rules/review { Review }
import ../session

pub view ReviewMenu(review: Review) {
  name = review.directory.person(session.reviewer else return).name

  <menus.Menu class="ghost" aria-label="Reviewing as {name}" id="review-menu">
    view label() {
      <Avatar name={name}/><span class="wide-only">{name}</span><Icon name={icons.chevron_down}/>
    }
    for person in session.reviewers key person {
      <menus.RadioItem checked={person == session.reviewer} on.click={session.switch_to(person)}>
        <span>"Review as {review.directory.name(person)}"</span>
        <span class="badge">"{queue_for(review, session.assessments, person).size} waiting"</span>
      </menus.RadioItem>
    }
    <hr/>
    <menus.MenuItem on.click={review_file.save(review)}>
      <Icon name={icons.save}/>"Save as a file"
    </menus.MenuItem>
    <menus.MenuItem on.click={review_file.close(review)}>
      <Icon name={icons.log_out}/>"Close, and start another"
    </menus.MenuItem>
  </menus.Menu>
}
