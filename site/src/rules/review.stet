// A review, and the only ways to change one. The claims on its type hold whatever the page does.
import time { Date }
import ./directory { AccountId, Directory, PersonId }
import ./entry { Entry, Pass, Verdict }

pub table Refusal | message: Str {
  signed_off      | "This review is signed off, so it can't be changed."
  own_access      | "Nobody may judge their own access."
  not_yours       | "That's for another reviewer to do."
  already_decided | "This account already has a verdict."
  not_employed    | "A reviewer has to be on the current staff."
  unfit_reviewer  | "That person can't review this account."
}

// Every account starts in the queue of the `lead`, who also signs the review off.
pub type Review {
  pub readonly directory: Directory,
  pub readonly lead: PersonId,
  pub readonly entries: List<Entry>,
  pub readonly signed: Date? = none,
}
  claim @directory.is_employed(@lead)
  // Each account has exactly one entry.
  claim @entries.size == @directory.accounts.size
  // Nobody has judged their own account, or been passed it.
  claim every at, account in @directory.accounts {
    if @entries[at].verdict is some(verdict) {
      verdict.reviewer != account.holder and @directory.is_employed(verdict.reviewer)
    }
  }
  claim every at, account in @directory.accounts {
    every pass in @entries[at].passes {
      pass.recipient != account.holder
        and @directory.is_employed(pass.recipient)
        and @directory.is_employed(pass.sender)
    }
  }

pub fn Review.new(take directory: Directory, lead: PersonId) -> Review {
  claim succeeds == directory.is_employed(lead)
  claim if succeeds { result.directory == directory and result.signed is none }
  claim if succeeds {
    every entry in result.entries { entry.verdict is none }
  }

  if not directory.is_employed(lead) { fail Refusal.not_employed }
  entries = List.filled(directory.accounts.size, Entry {})
  Review { directory, lead, entries }
}

pub fn Review.entry(self, id: AccountId) -> read Entry { @entries[Int(id)] }

// Returns the person whose queue the account is in.
pub fn Review.reviewer(self, id: AccountId) -> PersonId {
  @entry(id).passes.last()?.recipient else @lead
}

// Whether `actor` may deal with the account now, by a verdict or a pass.
spec fn Review.awaits(self, id: AccountId, actor: PersonId) -> Bool {
  @signed is none and @entry(id).verdict is none and @reviewer(id) == actor
}

spec fn Review.differs_only_at(self, before: Review, id: AccountId) -> Bool {
  identical(@directory, before.directory)
    and @lead == before.lead
    and @signed == before.signed
    and every at in 0..@entries.size {
      at == Int(id) or identical(@entries[at], before.entries[at])
    }
}

fn Review.check_turn(self, id: AccountId, actor: PersonId) {
  if @signed is not none { fail Refusal.signed_off }
  if @entry(id).verdict is not none { fail Refusal.already_decided }
  if @reviewer(id) != actor { fail Refusal.not_yours }
}

pub fn Review.decide(edit self, id: AccountId, verdict: Verdict) {
  require @directory.has(id)
  claim succeeds
    == (old @awaits(id, verdict.reviewer) and verdict.reviewer != @directory.accounts[id].holder)
  claim if fails { identical(self, old self) }
  claim if succeeds {
    @entry(id).verdict == verdict and @differs_only_at(old self, id)
  }

  @check_turn(id, verdict.reviewer)
  if verdict.reviewer == @directory.accounts[id].holder { fail Refusal.own_access }
  @entries[Int(id)].verdict = verdict
}

// The lead may pass on an account of her own, since that's how it comes to be judged.
pub fn Review.pass_on(edit self, id: AccountId, pass: Pass) {
  require @directory.has(id)
  claim succeeds == (old @awaits(id, pass.sender) and old @may_receive(id, pass.recipient))
  claim if fails { identical(self, old self) }
  claim if succeeds {
    @awaits(id, pass.recipient) and @differs_only_at(old self, id)
  }

  @check_turn(id, pass.sender)
  if not @may_receive(id, pass.recipient) { fail Refusal.unfit_reviewer }
  @entries[Int(id)].passes.push(pass)
}

pub fn Review.may_receive(self, id: AccountId, person: PersonId) -> Bool {
  @directory.is_employed(person)
    and person != @directory.accounts[id].holder
    and person != @reviewer(id)
}

// Returns whoever took the latest step on the account: its verdict, or else its last pass.
pub fn Review.last_actor(self, id: AccountId) -> PersonId? {
  entry = @entry(id)
  if entry.verdict is some(verdict) { verdict.reviewer } else { entry.passes.last()?.sender }
}

// Withdraws the latest step on the account, which only the person who took it may do.
pub fn Review.withdraw(edit self, id: AccountId, actor: PersonId) {
  require @directory.has(id)
  claim succeeds == (old @signed is none and old @last_actor(id) == actor)
  claim if fails { identical(self, old self) }
  claim if succeeds {
    @entry(id).verdict is none and @differs_only_at(old self, id)
  }

  // Nobody can save their own account by erasing its verdict.
  claim if actor == @directory.accounts[id].holder { @entry(id).verdict == old @entry(id).verdict }

  if @signed is not none { fail Refusal.signed_off }
  if @last_actor(id) != actor { fail Refusal.not_yours }
  edit entry = @entries[Int(id)]
  if entry.verdict is none { entry.passes.pop() } else { entry.verdict = none }
}

pub fn Review.sign_off(edit self, signer: PersonId, date: Date) {
  claim succeeds == (old @signed is none and signer == @lead)
  claim if fails { identical(self, old self) }
  claim if succeeds { identical(self, Review { ..old self, signed: date }) }

  if @signed is not none { fail Refusal.signed_off }
  if signer != @lead { fail Refusal.not_yours }
  @signed = date
}
