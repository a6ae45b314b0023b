// The menu that says who's reviewing.
import avatar { Avatar }
import icons { Icon }
import widgets/menus
import ../rules/queue { queue_for }
import ../rules/review { Review }
import ../session

pub view ReviewMenu(review: Review) {
  name = review.directory.person(session.reviewer else return).name

  <menus.Menu class="ghost" aria-label="Reviewing as {name}" id="review-menu">
    view label() {
      <Avatar name={name}/><span class="wide-only">{name}</span><Icon name={icons.chevron_down}/>
    }
    for person in session.reviewers key person {
      <menus.RadioItem checked={person == session.reviewer} on.click={session.switch_to(person)}>
        <span>"Review as {review.directory.name(person)}"</span>
        <span class="badge">"{queue_for(review, session.assessments, person).size} waiting"</span>
      </menus.RadioItem>
    }
  </menus.Menu>
}
