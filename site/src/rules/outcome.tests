import ./fixtures {
  ann, anns_mail, bo, bos_wiki, cy, cys_wiki, di, dis_wiki, leavers_wiki, pass, small_review,
  verdict,
}

test "an account that's only been passed on is listed as unreviewed" {
  var review = small_review()
  review.decide(bos_wiki, verdict(ann, :keep))
  review.decide(cys_wiki, verdict(ann, :remove(none)))
  review.pass_on(dis_wiki, pass(ann, bo))
  expect accounts_with(review, :keep) == [bos_wiki]
  expect accounts_with(review, :remove) == [cys_wiki]
  expect accounts_with(review, :unreviewed) == [anns_mail, dis_wiki, leavers_wiki]
}

test "each person gets one handover, with only what's still asked of them" {
  var review = small_review()
  review.pass_on(anns_mail, pass(ann, bo))
  review.pass_on(anns_mail, pass(bo, di))
  review.decide(bos_wiki, verdict(ann, :remove(di)))
  review.pass_on(dis_wiki, pass(ann, cy))
  review.decide(dis_wiki, verdict(cy, :keep))
  expect handovers(review)
    == [Handover { recipient: di, to_review: [anns_mail], to_take_over: [bos_wiki] }]
}
