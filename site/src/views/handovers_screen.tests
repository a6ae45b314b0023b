import test_tabs { css }
import ../steps { open_busy_sample, open_sample, review_as, sign }

with test_tabs

test "there are no requests at first" {
  tab = open_sample()
  tab.click("Handovers")
  expect tab.count(css(".request")) == 0 and tab.is_visible(css(".empty"))
}

test "each colleague gets one request, which goes once it's answered" {
  tab = open_busy_sample()
  tab.click("Handovers")
  expect tab.texts(css(".request h2")) == ["Ruth Abara", "Tomás Rivera"]
  tab.click("Copy the request to Ruth Abara")
  expect tab.copied() == """
    Dear Ruth Abara,

    The Q4 2026 access review needs your help.

    Please take over as administrator of Gusto from Priya Nair, whose account will be removed once you have.

    Please say whether to keep or remove Maya Okafor's Stripe account (maya@fernhill.example).
    – The one other person in this job doesn't have Stripe.

    Thank you,
    Maya Okafor
    """
  expect tab.texts(css(".letter"))[1].contains("Maya Okafor adds: “Still coding?”")

  review_as(tab, "Tomás Rivera")
  tab.click("Queue")
  tab.click("Keep")
  tab.click("Handovers")
  expect tab.texts(css(".request h2")) == ["Ruth Abara"]
  expect tab.texts(css("[href='/handovers'] .badge")) == ["1"]
}

test "after sign-off, a request doesn't send anyone to a review that can't be answered" {
  tab = open_busy_sample()
  tab.click("Handovers")
  expect tab.has_text(css("hgroup"), "A reviewer can answer")
  sign(tab)
  tab.click("Handovers")
  expect not tab.has_text(css("hgroup"), "A reviewer can answer")
  expect tab.texts(css(".letter"))[1].contains(
    "The review was signed off on 2027-03-01, and takes no more verdicts, so please send your answer to me."
  )
}
