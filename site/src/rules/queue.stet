// The order in which accounts are put to a reviewer.
import ./directory { AccountId, Directory, PersonId }
import ./findings { Finding, findings_for }
import ./oddness { are_findings_of, is_misplaced, is_shared_with_teammate, is_true_of }
import ./peers { usage_by_tool }
import ./review { Review }

pub table Tier | label: Str {
  out_of_place | "Out of place"
  worth_a_look | "Worth a look"
  ordinary     | "Ordinary"
}

// Whether the finding is that teammates lack the access, or that it has outlived a job or a
// removal.
pub fn is_out_of_place(finding: Finding) -> Bool {
  match finding {
    :removal_not_done | :removal_unclear => true
    :holder_left | :holder_unlisted | :leftover(_, _) | :rare(_) => true
    :only_disabled | :rare_admin(_) | :dormant(_) | :unused | :no_sign_in_date | :no_peers => false
  }
}

// Weights order the accounts within a tier, and never move one to another.
fn weight(finding: Finding) -> Int {
  match finding {
    :removal_not_done | :removal_unclear | :holder_left => 70
    :holder_unlisted => 45
    :leftover(_, _) => 40
    :only_disabled => 35
    :rare(share) => if share.count == 0 { 30 } else { 20 }
    :rare_admin(_) | :dormant(_) | :unused => 15
    :no_sign_in_date | :no_peers => 3
  }
}

const admin_weight = 10

pub data Assessment { key id: AccountId, findings: List<Finding>, weight: Int }

pub fn Assessment.tier(self) -> Tier {
  if @findings.any(is_out_of_place) { return :out_of_place }
  if @findings.is_empty() { :ordinary } else { :worth_a_look }
}

// The lower its rank, the sooner an account comes up. Nothing outweighs a removal that wasn't done.
pub fn Assessment.rank(self) -> (Int, Bool, Int, Int) {
  (Int(@tier()), not @findings.has(:removal_not_done), -@weight, Int(@id))
}

// Returns an assessment of each account, in the directory's order.
pub fn assess(directory: Directory) -> List<Assessment> {
  claim result.size == directory.accounts.size
  claim every at, assessment in result { Int(assessment.id) == at }
  claim every at, account in directory.accounts {
    are_findings_of(result[at].findings, directory, account)
  }

  claim every at, account in directory.accounts {
    (result[at].tier() == :out_of_place) == is_misplaced(directory, account)
  }

  claim every at, account in directory.accounts {
    if result[at].findings.is_empty() { is_shared_with_teammate(directory, account) }
  }

  tools = usage_by_tool(directory)
  var assessments = List<Assessment>()
  for at, account in directory.accounts {
    invariant assessments.size == at
    invariant every done in 0..at {
      (assessments[done].tier() == :out_of_place)
        == is_misplaced(directory, directory.accounts[done])
    }

    findings = findings_for(directory, account, tools[account.tool])
    prove if is_true_of(:holder_left, directory, account)
        or is_true_of(:holder_unlisted, directory, account) {
      findings.any(is_out_of_place)
    }

    prove findings.any(is_out_of_place) == is_misplaced(directory, account)
    total = findings.sum(weight) + if account.is_admin { admin_weight } else { 0 }
    assessments.push(Assessment { id: AccountId(at), findings, weight: total })
  }

  assessments
}

pub fn oddest_first(assessments: [Assessment]) -> List<Assessment> {
  claim is_permutation(result, assessments)
  claim every later in 0..result.size {
    every earlier in 0..later { Int(result[earlier].tier()) <= Int(result[later].tier()) }
  }

  claim every later in 0..result.size {
    if result[later].findings.has(:removal_not_done) {
      every earlier in 0..later { result[earlier].findings.has(:removal_not_done) }
    }
  }

  assessments.sorted_by(it => it.rank())
}

// Returns the accounts that are waiting for this reviewer.
pub fn queue_for(
  review: Review,
  assessments: [Assessment],
  reviewer: PersonId,
) -> List<Assessment> {
  claim is_permutation(result, assessments.filter(it => review.awaits(it.id, reviewer)))
  claim every later in 0..result.size {
    every earlier in 0..later { Int(result[earlier].tier()) <= Int(result[later].tier()) }
  }

  // Access that teammates lack, or that's left from an earlier job, never waits behind the rest.
  claim every later in 0..result.size {
    if result[later].findings.any(finding => finding is :leftover(_, _) | :rare(_)) {
      every earlier in 0..later { result[earlier].tier() == :out_of_place }
    }
  }

  claim every later in 0..result.size {
    if result[later].findings.has(:removal_not_done) {
      every earlier in 0..later { result[earlier].findings.has(:removal_not_done) }
    }
  }

  oddest_first(assessments.filter(it => review.awaits(it.id, reviewer)))
}

// This starts from the lists, so it wouldn't hold if an odd account went unnoticed.
pub proof fn misplaced_access_comes_first(review: Review, reviewer: PersonId) {
  claim if assess(review.directory) returns assessments
      and queue_for(review, assessments, reviewer) returns queue {
    every later in 0..queue.size {
      every earlier in 0..later {
        if is_misplaced(review.directory, review.directory.account(queue[later].id)) {
          is_misplaced(review.directory, review.directory.account(queue[earlier].id))
        }
      }
    }
  }
}
