// One account: the question, the evidence, and the reviewer's answer.
import avatar { Avatar }
import icons { Icon }
import ../rules/directory { AccountId, Directory }
import ../rules/findings { Finding }
import ../rules/review { Review }
import ../session
import ../wording
import ./decision { Decision }
import ./lineup { Lineups }
import ./settled { Settled }
import ./timeline { Timeline }

pub view AccountCard(review: Review, id: AccountId) {
  (account, holder) = (review.directory.account(id), review.directory.holder(id))

  <article class="account-card">
    <header>
      <Avatar name={holder.name} class="portrait"/>
      <div>
        <h1>"Does {holder.name} still need " <em>{account.tool}</em> "?"</h1>
        <p class="row muted">
          if account.is_admin {
            <span class="badge warning"><Icon name={icons.shield}/>"Administrator"</span>
          }
          for status in account.inactive_statuses { <span class="badge">{status}</span> }
          <span class="details">
            {
              [wording.job_of(holder), wording.login_of(account), account.role]
                .filter(text => text != "")
                .join(" · ")
            }
          </span>
        </p>
      </div>
    </header>
    <Reasons directory={review.directory} id={id} findings={session.findings_of(id)}/>
    if wording.describe_link(review.directory, id) is some(text) {
      <p class="earlier"><Icon name={icons.history}/>{text}</p>
    }
    <Lineups directory={review.directory} id={id} findings={session.findings_of(id)}/>
    <Timeline directory={review.directory} id={id}/>
    <footer>
      if session.reviewer is some(reviewer) and review.awaits(id, reviewer) {
        <Decision review={review} id={id}/>
      } else {
        <Settled review={review} id={id}/>
      }
    </footer>
  </article>
}

view Reasons(directory: Directory, id: AccountId, findings: [Finding]) {
  <dl class="reasons" class.calm={findings.is_empty()}>
    for at, finding in findings key at {
      <dt>{wording.headline(finding)}</dt>
      <dd>{wording.explain(directory, id, finding)}</dd>
    }
    if findings.is_empty() {
      <dt>"Nothing odd"</dt>
      <dd>"Others in this job have it too."</dd>
    }
  </dl>
}
