// A review, and the only ways to change one. The claims on its type hold whatever the page does.
import json { Json }
import time { Date }
import ./directory { AccountId, Directory, PersonId }
import ./entry { Entry, Pass, Verdict }
import ./succession { is_inheriting, is_last_admin, is_losing, is_working_admin }

pub table Refusal      | message: Str {
  signed_off           | "This review is signed off, so it can't be changed."
  own_access           | "Nobody may judge their own access."
  not_yours            | "That's for another reviewer to do."
  already_decided      | "This account already has a verdict."
  not_employed         | "A reviewer has to be on the current staff."
  unfit_reviewer       | "That person can't review this account."
  needs_successor      | "This is the tool's last administrator, so name a successor."
  unfit_successor      | "That person can't take over this tool."
  holder_inherits      | "This person is named to take over the tool. Withdraw that removal first."
  needs_note           | "This was to be removed, so keeping it needs a note."
  cant_keep_in_batch   | "Some of those accounts can no longer be kept in a batch."
  cant_remove_in_batch | "Some of those accounts can no longer be removed in a batch."
  out_of_date          | "The review has just changed. Read it again before you sign."
  replaced             | "Another tab has closed that review, so nothing was changed."
}

// Every account starts in the queue of the `lead`, who also signs the review off.
pub type Review {
  pub readonly directory: Directory,
  pub readonly lead: PersonId,
  pub readonly entries: List<Entry>,
  pub readonly signed: Date? = none,
}
  claim @directory.is_employed(@lead)
  // Each account has exactly one entry.
  claim @entries.size == @directory.accounts.size
  // Nobody has judged their own account, or been passed it.
  claim every at, account in @directory.accounts {
    if @entries[at].verdict is some(verdict) {
      verdict.reviewer != account.holder and @directory.is_employed(verdict.reviewer)
    }
  }
  claim every at, account in @directory.accounts {
    every pass in @entries[at].passes {
      pass.recipient != account.holder
        and @directory.is_employed(pass.recipient)
        and @directory.is_employed(pass.sender)
    }
  }
  // A removed administrator has a successor, unless a working one on the staff stays or has one.
  // allow(slow-guard): The inner loop runs only for a removed administrator, and those are few.
  claim every at, account in @directory.accounts {
    if account.is_admin and @entries[at].is_removed() and @entries[at].successor() is none {
      any other in 0..@entries.size {
        is_working_admin(@directory, @directory.accounts[other], account.tool)
          and (not @entries[other].is_removed() or @entries[other].successor() is not none)
      }
    }
  }
  // A successor is on the staff, was named by someone else, and isn't losing the tool.
  // allow(slow-guard): The inner loop runs only where there's a successor, and those are few.
  claim every at, account in @directory.accounts {
    if @entries[at].successor() is some(successor) {
      @directory.is_employed(successor)
        and @entries[at].verdict?.reviewer != successor
        and every other, theirs in @directory.accounts {
          if theirs.holder == successor and theirs.tool == account.tool {
            not @entries[other].is_removed()
          }
        }
    }
  }
  // An account that was to be removed, or may have been, is only kept on its own, and with a note.
  claim every at, account in @directory.accounts {
    if @entries[at].verdict is some(verdict)
        and verdict.choice == :keep
        and @directory.was_to_go(account) {
      not verdict.is_batch and verdict.has_note()
    }
  }
  // An account is only kept again if the earlier review kept it on its own.
  claim every at, account in @directory.accounts {
    if @entries[at].verdict is some(verdict) and verdict.choice == :keep and verdict.is_again {
      @directory.was_kept_alone(account)
    }
  }

// Reading a Review checks those claims, so a saved one that breaks them is refused.
pub Review is Json

// The harm that successors prevent: a tool that had an administrator is left with nobody to run it.
pub proof fn no_tool_is_orphaned(review: Review, id: AccountId) {
  require review.directory.has(id)
  require review.directory.account(id).is_admin and review.entry(id).is_removed()
  claim any at, account in review.directory.accounts {
    account.tool == review.directory.account(id).tool
      and if review.entries[at].is_removed() {
        review.entries[at].successor() is some(heir)
          and review.directory.person(heir).standing == :employed
      } else {
        account.is_admin
          and account.inactive_statuses.is_empty()
          and review.directory.person(account.holder).standing == :employed
      }
  }
}

pub fn Review.new(take directory: Directory, lead: PersonId) -> Review {
  claim succeeds == directory.is_employed(lead)
  claim if succeeds { result.directory == directory and result.signed is none }
  claim if succeeds {
    every entry in result.entries { entry.verdict is none and entry.passes.is_empty() }
  }

  claim if succeeds { result.lead == lead }

  if not directory.is_employed(lead) { fail Refusal.not_employed }
  entries = List.filled(directory.accounts.size, Entry {})
  Review { directory, lead, entries }
}

pub fn Review.entry(self, id: AccountId) -> read Entry { @entries[Int(id)] }

// Returns the person whose queue the account is in.
pub fn Review.reviewer(self, id: AccountId) -> PersonId {
  @entry(id).passes.last()?.recipient else @lead
}

// Returns the lead, and then everyone who has been passed an account.
pub fn Review.reviewers(self) -> List<PersonId> {
  // The harm: an account waits for someone whom the page never lets answer.
  claim every at in 0..@entries.size { result.has(@reviewer(AccountId(at))) }

  recipients = @entries.flat_map(entry => entry.passes.map(pass => pass.recipient))
  prove every entry in @entries {
    every pass in entry.passes { recipients.has(pass.recipient) }
  }

  Set.of([@lead] + recipients).keys()
}

// Whether `actor` may deal with the account now, by a verdict or a pass.
pub fn Review.awaits(self, id: AccountId, actor: PersonId) -> Bool {
  @signed is none and @entry(id).verdict is none and @reviewer(id) == actor
}

spec fn Review.differs_only_at(self, before: Review, id: AccountId) -> Bool {
  identical(@directory, before.directory)
    and @lead == before.lead
    and @signed == before.signed
    and every at in 0..@entries.size {
      at == Int(id) or identical(@entries[at], before.entries[at])
    }
}

fn Review.check_turn(self, id: AccountId, actor: PersonId) {
  if @signed is not none { fail Refusal.signed_off }
  if @entry(id).verdict is not none { fail Refusal.already_decided }
  if @reviewer(id) != actor { fail Refusal.not_yours }
}

pub fn Review.needs_successor(self, id: AccountId) -> Bool {
  is_last_admin(@directory, @entries, id)
}

// A reviewer can't name herself, since that would be deciding her own access.
pub fn Review.may_succeed(self, id: AccountId, person: PersonId) -> Bool {
  account = @directory.account(id)
  @directory.is_employed(person)
    and person != account.holder
    and person != @reviewer(id)
    and not is_losing(@directory, @entries, person, account.tool)
}

// Returns why the account can't be removed with this successor, or none if it can.
fn Review.removal_refusal(self, id: AccountId, successor: PersonId?) -> Refusal? {
  require @directory.has(id)

  // Only a succession ever stands in the way of a plain removal.
  claim if successor is none and not @needs_successor(id) and result is not none {
    any entry in @entries { entry.successor() == @directory.account(id).holder }
  }

  // Any other colleague who's losing nothing can take over, unless the holder is a successor.
  claim if successor is some(heir) and @directory.account(id).is_admin and result is not none {
    not @directory.is_employed(heir)
      or heir == @directory.account(id).holder
      or heir == @reviewer(id)
      or any at, entry in @entries {
        entry.successor() == @directory.account(id).holder
          or (entry.is_removed() and @directory.accounts[at].holder == heir)
      }
  }

  account = @directory.account(id)
  if is_inheriting(@directory, @entries, account.holder, account.tool) { return :holder_inherits }
  if successor is some(person) {
    if not (account.is_admin and @may_succeed(id, person)) { return :unfit_successor }
  } else if @needs_successor(id) {
    return :needs_successor
  }

  none
}

// Returns why the account can't be kept in this way, or none if it can.
fn Review.keep_refusal(self, id: AccountId, verdict: Verdict) -> Refusal? {
  // Only a missing note ever stands in the way of keeping an account on its own.
  claim if not verdict.is_batch and not verdict.is_again {
    (result is none) == (verdict.has_note() or not @directory.was_to_go(@directory.account(id)))
  }

  account = @directory.account(id)
  if verdict.is_again and not @directory.was_kept_alone(account) { return :cant_keep_in_batch }
  if not @directory.was_to_go(account) { return none }
  if verdict.is_batch { return :cant_keep_in_batch }
  if verdict.has_note() { none } else { :needs_note }
}

pub fn Review.decide(edit self, id: AccountId, verdict: Verdict) {
  require @directory.has(id)
  spec is_impartial = verdict.reviewer != (old @directory).account(id).holder
  spec is_safe = if verdict.choice is :remove(successor) {
    old @removal_refusal(id, successor) is none
  } else {
    old @keep_refusal(id, verdict) is none
  }

  claim succeeds == (old @awaits(id, verdict.reviewer) and is_impartial and is_safe)
  claim if fails { identical(self, old self) }
  claim if succeeds {
    @entry(id).verdict == verdict and @differs_only_at(old self, id)
  }

  claim @entry(id).passes == old @entry(id).passes
  claim if succeeds and verdict.choice == :remove(none) { not old @needs_successor(id) }

  @check_turn(id, verdict.reviewer)
  if verdict.reviewer == @directory.account(id).holder { fail Refusal.own_access }
  refusal = match verdict.choice {
    :keep => @keep_refusal(id, verdict)
    :remove(successor) => @removal_refusal(id, successor)
  }

  if refusal is some(reason) { fail reason }

  @entries[Int(id)].verdict = verdict
}

// The lead may pass on an account of her own, since that's how it comes to be judged.
pub fn Review.pass_on(edit self, id: AccountId, pass: Pass) {
  require @directory.has(id)
  claim succeeds == (old @awaits(id, pass.sender) and old @may_receive(id, pass.recipient))
  claim if fails { identical(self, old self) }
  claim if succeeds {
    @awaits(id, pass.recipient) and @differs_only_at(old self, id)
  }

  claim if succeeds { @entry(id).passes == old @entry(id).passes + [pass] }

  @check_turn(id, pass.sender)
  if not @may_receive(id, pass.recipient) { fail Refusal.unfit_reviewer }
  @entries[Int(id)].passes.push(pass)
}

pub fn Review.may_receive(self, id: AccountId, person: PersonId) -> Bool {
  @directory.is_employed(person)
    and person != @directory.account(id).holder
    and person != @reviewer(id)
}

// Returns whoever took the latest step on the account: its verdict, or else its last pass.
pub fn Review.last_actor(self, id: AccountId) -> PersonId? {
  entry = @entry(id)
  if entry.verdict is some(verdict) { verdict.reviewer } else { entry.passes.last()?.sender }
}

// Withdraws the latest step on the account, which only the person who took it may do.
pub fn Review.withdraw(edit self, id: AccountId, actor: PersonId) {
  require @directory.has(id)
  claim succeeds == (old @signed is none and old @last_actor(id) == actor)
  claim if fails { identical(self, old self) }
  claim if succeeds {
    @entry(id).verdict is none and @differs_only_at(old self, id)
  }

  // Just one step goes.
  claim if old @entry(id).verdict is not none { @entry(id).passes == old @entry(id).passes }
  claim if succeeds and old @entry(id).verdict is none {
    @entry(id).passes == (old @entry(id).passes)[..old @entry(id).passes.size - 1]
  }

  // Nobody can save their own account by erasing its verdict.
  claim if actor == @directory.account(id).holder { @entry(id).verdict == old @entry(id).verdict }

  if @signed is not none { fail Refusal.signed_off }
  if @last_actor(id) != actor { fail Refusal.not_yours }
  edit entry = @entries[Int(id)]
  if entry.verdict is none { entry.passes.pop() } else { entry.verdict = none }
}

pub fn Review.sign_off(edit self, signer: PersonId, date: Date) {
  claim succeeds == (old @signed is none and signer == @lead)
  claim if fails { identical(self, old self) }
  claim if succeeds { identical(self, Review { ..old self, signed: date }) }

  if @signed is not none { fail Refusal.signed_off }
  if signer != @lead { fail Refusal.not_yours }
  @signed = date
}
