// A person beside their peers, with those who have the tool picked out.
import avatar { Avatar }
import icons { Icon }
import ../rules/directory { AccountId, Directory, PersonId }
import ../rules/findings { Finding }
import ../rules/peers { Usage, compare, peers, usage_by_tool }

const max_faces = 9

// The holder's present job, and the old one too if that's where the access is from.
pub view Lineups(directory: Directory, id: AccountId, findings: [Finding]) {
  live usage = usage_by_tool(directory)[directory.account(id).tool]

  <div class="lineups">
    <Lineup directory={directory} id={id} usage={@usage} job={directory.holder(id).job}/>
    for at, finding in findings key at {
      if finding is :leftover(change, _) {
        <Lineup directory={directory} id={id} usage={@usage} job={change.old_job}/>
      }
    }
  </div>
}

view Lineup(directory: Directory, id: AccountId, usage: Usage, job: Str) {
  account = directory.account(id)
  others = peers(directory, account.holder, job).sorted_by(peer => not usage.holders.has(peer))

  if others.is_empty() { return }

  share = compare(directory, account.holder, job, usage).holders
  is_present = directory.is_employed(account.holder) and directory.holder(id).job == job

  <figure class="lineup">
    <figcaption>
      <p class="eyebrow">
        if is_present { "Now · {job}" } else { "Before · {job}" }
      </p>
      <p>"Others with {account.tool}: " <b>"{share.count} of {share.total}"</b></p>
    </figcaption>
    <ul>
      if is_present {
        <Face directory={directory} person={account.holder} usage={usage} class="subject"/>
      }
      for peer in others[..min(others.size, max_faces)] key peer {
        <Face directory={directory} person={peer} usage={usage}/>
      }
      if others.size > max_faces { <li class="more">"+{others.size - max_faces}"</li> }
    </ul>
  </figure>
}

view Face(directory: Directory, person: PersonId, usage: Usage, ...li) {
  name = directory.person(person).name
  <li class.has={usage.holders.has(person)} title={name} ...>
    <Avatar name={name} class="face" aria-hidden="true"/>
    <small>{name.cut(' ').0}</small>
    if usage.admins.has(person) {
      <span class="mark" role="img" aria-label="administers it"><Icon name={icons.shield}/></span>
    } else if usage.holders.has(person) {
      <span class="mark" role="img" aria-label="has it"><Icon name={icons.check}/></span>
    }
  </li>
}
