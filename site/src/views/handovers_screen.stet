// A request to send to each person who's been passed an account or named as a successor.
import avatar { Avatar }
import icons { Icon }
import widgets/toasts
import ../reports/letters { letter }
import ../rules/handovers { Handover, handovers }
import ../rules/review { Review }
import ../session
import ./frame { Frame }

action copy_request(text: Text) {
  skip if running

  if await Clipboard.write(text) {
    toasts.show("The request is copied.", kind: :success)
  } else {
    toasts.show("This browser wouldn't copy it. Select the text instead.", kind: :error)
  }
}

pub view HandoversScreen() at "/handovers" in Frame {
  review = session.current else return
  requests = handovers(review)

  <title>"Handovers · Quarterly Access Review"</title>
  <main class="flow">
    <header>
      <hgroup>
        <h1>"Handover requests"</h1>
        <p>
          "The page sends nothing, so copy each one into an email or a chat. "
          if review.signed is none {
            "A reviewer can answer in this browser, or in a saved file of the review. Both are in the menu under your name."
          } else {
            "The review is signed off, so an answer that comes now can't go in its record."
          }
        </p>
      </hgroup>
    </header>
    if requests.is_empty() {
      <div class="empty">
        <Icon name={icons.send}/>
        <p>"Pass an account on, or name a successor, and the request will be written here."</p>
      </div>
    }
    <div class="requests">
      for handover in requests { <Request review={review} handover={handover}/> }
    </div>
  </main>
}

view Request(review: Review, handover: Handover) {
  recipient = review.directory.person(handover.recipient)
  text = letter(review, session.assessments, handover)

  <article class="request">
    <header class="row">
      <Avatar name={recipient.name}/>
      <div><h2>{recipient.name}</h2><small class="muted">{recipient.email}</small></div>
      <button
        class="end"
        aria-label="Copy the request to {recipient.name}"
        on.click={copy_request(text)}
      >
        <Icon name={icons.clipboard}/>"Copy"
      </button>
    </header>
    <p class="letter">{text}</p>
  </article>
}
