import ./fixtures {
  ann, anns_mail, bo, cy, di, dis_wiki, leaver, pass, small_review, today, verdict,
}

test "an account takes one verdict, until that's withdrawn" {
  var review = small_review()
  review.decide(dis_wiki, verdict(ann, :keep))
  expect review.decide(dis_wiki, verdict(ann, :remove(none))) fails :already_decided
  expect review.pass_on(dis_wiki, pass(ann, bo)) fails :already_decided

  review.withdraw(dis_wiki, ann)
  review.decide(dis_wiki, verdict(ann, :remove(none)))
  expect review.entry(dis_wiki).is_removed()
}

test "the lead's own account is judged by someone else, and she can't overturn that" {
  var review = small_review()
  expect review.decide(anns_mail, verdict(ann, :keep)) fails :own_access
  review.pass_on(anns_mail, pass(ann, bo))
  expect review.pass_on(anns_mail, pass(bo, ann)) fails :unfit_reviewer

  review.decide(anns_mail, verdict(bo, :remove(none)))
  expect review.withdraw(anns_mail, ann) fails :not_yours
}

test "an account can't be passed to its holder, a leaver or oneself" {
  var review = small_review()
  expect review.pass_on(dis_wiki, pass(ann, each(di, leaver, ann))) fails :unfit_reviewer
}

test "passes are taken back one at a time, each by its sender" {
  var review = small_review()
  review.pass_on(dis_wiki, pass(ann, bo))
  review.pass_on(dis_wiki, pass(bo, cy))
  expect review.decide(dis_wiki, verdict(ann, :keep)) fails :not_yours
  expect review.withdraw(dis_wiki, ann) fails :not_yours

  review.withdraw(dis_wiki, bo)
  expect review.reviewer(dis_wiki) == bo
  review.withdraw(dis_wiki, ann)
  expect review.reviewer(dis_wiki) == ann
}

test "only the lead signs off, and then nothing changes" {
  var review = small_review()
  review.decide(dis_wiki, verdict(ann, :keep))
  expect review.sign_off(bo, today) fails :not_yours

  review.sign_off(ann, today)
  expect review.withdraw(dis_wiki, ann) fails :signed_off
  expect review.pass_on(anns_mail, pass(ann, bo)) fails :signed_off
  expect review.sign_off(ann, today) fails :signed_off
}

test "a leaver can't lead a review" {
  expect Review(small_review().directory, leaver) fails :not_employed
}
