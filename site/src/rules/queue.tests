import ./fixtures {
  ann, anns_mail, bo, bos_wiki, cys_wiki, dis_wiki, leavers_wiki, pass, small_review, verdict,
}

fn queue_of(review: Review, reviewer: PersonId) -> List<Assessment> {
  queue_for(review, assess(review.directory), reviewer)
}

test "the oddest accounts come first, and each is in one reviewer's queue until it's decided" {
  var review = small_review()
  expect queue_of(review, ann).map(it => (it.id, it.tier())) == [
    (leavers_wiki, :out_of_place),
    (anns_mail, :out_of_place),
    (bos_wiki, :worth_a_look),
    (cys_wiki, :worth_a_look),
    (dis_wiki, :ordinary),
  ]

  review.pass_on(anns_mail, pass(ann, bo))
  review.decide(cys_wiki, verdict(ann, :keep))
  expect queue_of(review, ann).map(it => it.id) == [leavers_wiki, bos_wiki, dis_wiki]
  expect queue_of(review, bo).map(it => it.id) == [anns_mail]
}
