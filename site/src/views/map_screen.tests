import test_tabs { css }
import ../steps { open_busy_sample, question }

with test_tabs

test "each account has one mark, in its holder's row and its tool's column" {
  set_time_limit(120s)
  tab = open_busy_sample()

  // Only the rows that are in view are drawn.
  tab.resize(1400, 1600)
  tab.click("Map")
  expect tab.count(css("td .mark")) == 77 and tab.count(css("td .admin")) == 18
  expect tab.count(css("td .tier-out_of_place")) == 12 and tab.count(css("td .verdict-remove")) == 2

  expect tab.texts(css("thead th"))[4] == "Salesforce"
  expect tab.texts(css("tbody tr:has(.mark)"))[7] == "Victor Hale Account executive (left)"
  expect tab.attribute(
    css("tbody tr:nth-child(8 of :has(.mark)) > :nth-child(5) .mark"),
    "aria-label",
  ) == "Victor Hale's Salesforce: Remove"
}

test "an account can be decided from the map" {
  tab = open_busy_sample()
  tab.click("Map")
  tab.click("Noah Klein's AWS: Out of place")
  expect question(tab) == "Does Noah Klein still need AWS?"
  tab.click(css("button.remove"))
  tab.press("escape")
  expect tab.is_visible("Noah Klein's AWS: Remove") and question(tab) == ""
}
