import ./fixtures {
  ann, anns_mail, bo, bos_wiki, cys_wiki, di, dis_wiki, pass, small_review, today, verdict,
}

test "a summary has each account's last word, with people by name" {
  var review = small_review()
  review.pass_on(anns_mail, pass(ann, bo))
  review.decide(anns_mail, Verdict { ..verdict(bo, :keep), note: "Hers" })
  review.decide(bos_wiki, verdict(ann, :remove(di)))
  review.pass_on(cys_wiki, pass(ann, bo))
  review.decide(dis_wiki, Verdict { ..verdict(ann, :keep), is_batch: true })
  expect summarize(review) is none

  review.sign_off(ann, today)
  accounts = summarize(review)?.accounts else []
  expect accounts.map(it => it.holder) == ["Ann", "Bo", "Cy", "Di", "Ed"]
  expect accounts.map(it => it.verdict) == [
    some(EarlierVerdict { choice: :kept, reviewer: "Bo", date: today, note: "Hers" }),
    some(EarlierVerdict { choice: :removed("Di"), reviewer: "Ann", date: today }),
    none,
    some(EarlierVerdict { choice: :kept_in_batch, reviewer: "Ann", date: today }),
    none,
  ]
}
