// The accounts that are waiting for the reviewer, tier by tier.
import ../answering
import ../rules/directory { Directory, PersonId }
import ../rules/queue { Assessment, Tier }
import ../rules/review { Review }
import ../session
import ../wording
import ./keep_again { KeepAgain }
import ./keep_ordinary { KeepOrdinary }

// Only the head of each tier is listed.
const max_rows = 20

// One person's accounts with a tool look alike without their logins.
live account_counts = session.facts.map(count_by_holder_and_tool) else Map()

fn count_by_holder_and_tool(directory: Directory) -> Map<(PersonId, Text), Int> {
  var counts = Map<(PersonId, Text), Int>()
  for account in directory.accounts { counts.get_or_insert((account.holder, account.tool), 0) += 1 }
  counts
}

pub view QueueList(review: Review) {
  <div class="tiers">
    for tier in Tier.all {
      members = session.waiting.filter(it => it.tier() == tier)
      if members.is_empty() { continue }
      <section>
        <h3 class="eyebrow">"{tier.label} · {members.size}"</h3>
        for it in members[..min(members.size, max_rows)] {
          <QueueRow
            directory={review.directory}
            assessment={it}
            aria-current={it.id == answering.shown}
            on.click={answering.pick(it.id)}
          />
        }
        if members.size > max_rows {
          <p class="rest muted">"And {members.size - max_rows} more."</p>
        }
      </section>
    }
  </div>
  <KeepAgain review={review}/>
  <KeepOrdinary review={review}/>
}

view QueueRow(directory: Directory, assessment: Assessment, ...button) {
  (account, holder) = (directory.account(assessment.id), directory.holder(assessment.id))
  <button class="plain queue-row" ...>
    <span><b>{holder.name}</b>" · {account.tool}"</span>
    if @account_counts.get((account.holder, account.tool)) != 1 {
      <small class="login">{wording.login_of(account)}</small>
    }
    <small class.odd={assessment.tier() == :out_of_place}>
      if assessment.findings.is_empty() {
        {wording.job_of(holder)}
      } else {
        {wording.headlines(assessment.findings)}
      }
    </small>
  </button>
}
