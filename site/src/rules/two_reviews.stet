// What holds from one review to the next, through the summary and the matching. Only proofs are
// here.
import ./directory { Directory, PersonId }
import ./matching { are_matched, with_earlier }
import ./review { Review }
import ./summary { summarize }

pub proof fn an_earlier_review_gives_no_verdict(before: Review, lists: Directory, lead: PersonId) {
  claim if summarize(before) returns some(earlier)
      and with_earlier(lists, earlier) returns directory
      and Review(directory, lead) returns review {
    every entry in review.entries { entry.verdict is none }
  }
}

// `review` is any review of these lists that follows `before`, whatever has been done in it since.
pub proof fn verdicts_respect_the_match(
  before: Review,
  lists: Directory,
  review: Review,
  then: Size,
  now: Size,
) {
  require then < before.entries.size and now < lists.accounts.size

  claim if summarize(before) returns some(earlier)
      and with_earlier(lists, earlier) returns directory
      and identical(review.directory, directory)
      and are_matched(lists, earlier, then, now)
      and before.entries[then].verdict is some(first)
      and review.entries[now].verdict is some(second)
      and second.choice == :keep {
    // Nothing is kept again twice running, and no removal is reversed without a word.
    not (first.is_again and second.is_again)
      and if first.choice != :keep {
        second.has_note() and not second.is_batch and not second.is_again
      }
  }
}
