// An account's history, from its grant to the day that the lists were exported.
import locale
import time { Date }
import ../rules/directory { AccountId, Directory }
import ../rules/findings { dormant_days }

data Milestone { date: Date, label: Text }

fn milestones(directory: Directory, id: AccountId) -> List<Milestone> {
  account = directory.account(id)
  var found = directory.holder(id).job_changes
    .map(change => Milestone { date: change.date, label: "Moved from {change.old_job}" })
  if account.granted is some(date) { found.push(Milestone { date, label: "Granted" }) }
  if account.last_sign_in is :on(date) { found.push(Milestone { date, label: "Last sign-in" }) }
  found.push(Milestone { date: directory.as_of, label: "This review" })
  found.sorted_by(milestone => milestone.date)
}

// Whether the stretch that starts on this date is part of the account's dormancy.
fn is_idle_from(directory: Directory, id: AccountId, date: Date) -> Bool {
  :on(last) = directory.account(id).last_sign_in else return false
  last <= date and time.days_between(last, directory.as_of) >= dormant_days
}

pub view Timeline(directory: Directory, id: AccountId) {
  history = milestones(directory, id)

  if history.size == 1 { return }
  <ol class="timeline" aria-label="History">
    for at, milestone in history key at {
      <li class.idle={is_idle_from(directory, id, milestone.date)}>
        <div>{milestone.label}</div>
        <small class="muted">{locale.date(milestone.date)}</small>
      </li>
    }
  </ol>
}
