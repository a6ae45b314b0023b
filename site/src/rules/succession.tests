import ./fixtures {
  ann, bo, bos_wiki, cy, cys_wiki, di, dis_wiki, leaver, leavers_wiki, small_review, verdict,
}

test "the last administrator on the staff needs a successor, though a leaver's account remains" {
  var review = small_review()
  review.decide(bos_wiki, verdict(ann, :remove(none)))
  expect review.decide(cys_wiki, verdict(ann, :remove(none))) fails :needs_successor
  review.decide(cys_wiki, verdict(ann, :remove(di)))
  expect review.entry(cys_wiki).successor() == di
}

test "a leaver needs no successor while someone on the staff runs the tool" {
  var review = small_review()
  review.decide(leavers_wiki, verdict(ann, :remove(none)))
  expect review.entry(leavers_wiki).is_removed()
}

test "a successor isn't the reviewer, the holder, a leaver or someone who's losing the tool" {
  var review = small_review()
  review.decide(bos_wiki, verdict(ann, :remove(none)))
  expect review.decide(
    cys_wiki,
    verdict(ann, :remove(each(ann, cy, leaver, bo))),
  ) fails :unfit_successor
}

test "a successor's own account stays for as long as they're named" {
  var review = small_review()
  review.decide(bos_wiki, verdict(ann, :remove(none)))
  review.decide(cys_wiki, verdict(ann, :remove(di)))
  expect review.decide(dis_wiki, verdict(ann, :remove(none))) fails :holder_inherits

  review.withdraw(cys_wiki, ann)
  review.decide(dis_wiki, verdict(ann, :remove(none)))
}

test "an ordinary account has nothing to hand over" {
  var review = small_review()
  expect review.decide(dis_wiki, verdict(ann, :remove(bo))) fails :unfit_successor
}
