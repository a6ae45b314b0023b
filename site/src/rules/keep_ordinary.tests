import ./fixtures { ann, anns_mail, bo, bos_wiki, di, dis_wiki, leavers_wiki, small_review, today }
import ./queue { queue_for }

fn offered(review: Review) -> List<AccountId> {
  offer_to_keep_ordinary(review, queue_for(review, assess(review.directory), review.lead))
}

fn notes_for(accounts: [AccountId]) -> Map<AccountId, Text> {
  Map.of(accounts, id => (id, "Note {id}"))
}

test "an ordinary account is offered, except to its own holder" {
  review = small_review()
  expect offered(review) == [dis_wiki]
  expect offered(Review(review.directory, di)) == []
}

test "a batch is kept by its own reviewer, once, and is marked as a batch" {
  var review = small_review()
  notes = notes_for([dis_wiki])
  expect keep_ordinary(edit review, notes, bo, today) fails :cant_keep_in_batch
  keep_ordinary(edit review, notes, ann, today)
  expect review.entry(dis_wiki).verdict
    == Verdict { choice: :keep, reviewer: ann, date: today, note: "Note 3", is_batch: true }
  expect keep_ordinary(edit review, notes, ann, today) fails :cant_keep_in_batch
}

test "one account that isn't on offer stops the whole batch" {
  var review = small_review()
  notes = notes_for([dis_wiki, each(anns_mail, bos_wiki, leavers_wiki, AccountId(99))])
  expect keep_ordinary(edit review, notes, ann, today) fails :cant_keep_in_batch
  expect review == small_review()
}
