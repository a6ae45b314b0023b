// The reviewer's queue, with one account open beside it.
import icons { Icon }
import ../rules/directory { AccountId, Directory }
import ../rules/queue { Assessment, Tier }
import ../session
import ../wording
import ./account_card { AccountCard }
import ./frame { Frame }
import ./progress { Progress }

// Only the head of each tier is listed.
const max_rows = 20

pub view QueueScreen() at "/" in Frame {
  var picked: AccountId? = none

  // Once the picked account has been dealt with, the queue goes back to its head.
  live shown = session.waiting.first_where(it => it.id == @picked) else session.waiting.first()

  review = session.current else return

  <title>"Queue · Quarterly Access Review"</title>
  <main class="desk">
    <div class="open-account">
      if @shown is some(shown) {
        <AccountCard review={review} id={shown.id} key={shown.id}/>
      } else {
        <div class="empty">
          <Icon name={icons.circle_check_big}/>
          <h1>"Your queue is empty"</h1>
        </div>
      }
    </div>
    <aside aria-label="Your queue">
      <h2>"{session.waiting.size} waiting for you"</h2>
      <Progress review={review}/>
      <div class="tiers">
        for tier in Tier.all {
          members = session.waiting.filter(it => it.tier() == tier)
          if members.is_empty() { continue }
          <section>
            <h3 class="eyebrow">"{tier.label} · {members.size}"</h3>
            for it in members[..min(members.size, max_rows)] {
              <QueueRow
                directory={review.directory}
                assessment={it}
                aria-current={it.id == @shown?.id}
                on.click={@picked = it.id}
              />
            }
            if members.size > max_rows {
              <p class="rest muted">"And {members.size - max_rows} more."</p>
            }
          </section>
        }
      </div>
    </aside>
  </main>
}

view QueueRow(directory: Directory, assessment: Assessment, ...button) {
  holder = directory.holder(assessment.id)
  <button class="plain queue-row" ...>
    <span><b>{holder.name}</b>" · {directory.account(assessment.id).tool}"</span>
    <small class.odd={assessment.tier() == :out_of_place}>
      if assessment.findings.is_empty() {
        {wording.job_of(holder)}
      } else {
        {wording.headlines(assessment.findings)}
      }
    </small>
  </button>
}
