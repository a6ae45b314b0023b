import ./fixtures { ann, anns_mail, bo, bos_wiki, cy, di, dis_wiki, pass, small_review, verdict }

test "each person gets one handover, with only what's still asked of them" {
  var review = small_review()
  review.pass_on(anns_mail, pass(ann, bo))
  review.pass_on(anns_mail, pass(bo, di))
  review.decide(bos_wiki, verdict(ann, :remove(di)))
  review.pass_on(dis_wiki, pass(ann, cy))
  review.decide(dis_wiki, verdict(cy, :keep))
  expect handovers(review)
    == [Handover { recipient: di, to_review: [anns_mail], to_take_over: [bos_wiki] }]
}
