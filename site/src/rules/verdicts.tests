import ./fixtures {
  ann, anns_mail, bo, bos_wiki, cys_wiki, dis_wiki, leavers_wiki, pass, small_review, verdict,
}

test "an account that's only been passed on is listed as unreviewed" {
  var review = small_review()
  review.decide(bos_wiki, verdict(ann, :keep))
  review.decide(cys_wiki, verdict(ann, :remove(none)))
  review.pass_on(dis_wiki, pass(ann, bo))
  expect accounts_with(review, :keep) == [bos_wiki]
  expect accounts_with(review, :remove) == [cys_wiki]
  expect accounts_with(review, :unreviewed) == [anns_mail, dis_wiki, leavers_wiki]
}
