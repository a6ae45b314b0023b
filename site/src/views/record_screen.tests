import test_tabs { css }
import ../steps { open_busy_sample, review_as }

with test_tabs

test "the record counts every account once, and says who decided what" {
  tab = open_busy_sample()
  tab.click("Record")
  expect tab.texts(css(".stats div")) == ["Accounts 77", "Remove 2", "Unreviewed 74", "Keep 1"]
  expect tab.texts(css("tbody tr"))[..3] == [
    "Priya Nair Gusto Remove From an old job · Peers lack it · Idle 216 days Maya Okafor First make Ruth Abara an administrator. Reason: “Moved to sales”",
    "Victor Hale Salesforce Remove Has left Maya Okafor",
    "Femi Adeyemi AWS Unreviewed",
  ]
}

test "a verdict can be changed from the record, but only by whoever gave it" {
  tab = open_busy_sample()
  tab.click("Record")
  review_as(tab, "Ruth Abara")
  tab.click("Victor Hale, Salesforce")
  expect tab.texts(css(".settled p")) == ["Decided by Maya Okafor on Mar 1, 2027."]
  expect not tab.is_visible("Withdraw the verdict")
  tab.click("Close")

  review_as(tab, "Maya Okafor")
  tab.click("Victor Hale, Salesforce")
  tab.click("Withdraw the verdict")
  tab.click(css("button.keep"))
  tab.click("Close")
  expect tab.texts(css(".stats dd")) == ["77", "1", "74", "2"]
}

test "a pass can be taken back" {
  tab = open_busy_sample()
  tab.click("Record")
  tab.type(css("input[type=search]"), "coding")
  tab.click("Elif Kaya, GitHub")
  expect tab.is_visible("It's with Tomás Rivera.")
  tab.click("Take it back")
  expect tab.is_visible("Pass on")
}

test "a verdict on a passed account is recorded under its new reviewer" {
  tab = open_busy_sample()
  review_as(tab, "Ruth Abara")
  tab.click("Remove")
  tab.click("Record")
  expect tab.texts(css("tbody tr"))[2]
    == "Maya Okafor Stripe Remove Peers lack it Ruth Abara Maya Okafor passed this to Ruth Abara."
}
