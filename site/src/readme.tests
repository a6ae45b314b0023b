// The example in README.md, run from its own text.
import test_tabs { css }
import ./company { end_of_q3 }
import ./steps { paste, progress, queue, signed_file, start }

with test_tabs

const readme: Str = embed "../../README.md"

// Returns the rows of the table that has these headings, each as its cells.
fn table_under(headings: Str) -> List<List<Text>> {
  rest = readme.cut_text("{headings}\n").1 else panic("README.md has no such table")
  rest.cut_text("\n\n").0.lines()[1..].map(line => {
    line.split('|').list().map(cell => "{cell.trim()}").filter(cell => cell != "")
  })
}

test "README.md's example gives the queue and the removal list that it shows" {
  set_time_limit(120s)
  lists = readme.split_text("```csv\n")[1..].map(block => "{block.cut_text("```").0}")
  tab = paste(
    lists[2],
    staff: lists[0],
    changes: lists[1],
    sign_ins: lists[3],
    export_date: end_of_q3,
  )
  expect tab.count(css(".remarks li")) == 0
  start(tab)

  rows = table_under("| Group | Account | What stands out |")
  expect queue(tab) == rows.map(row => row[1..].join(" "))
  expect tab.texts(css(".tiers h3")) == Set.of(rows.map(row => row[0]))
    .keys()
    .map(group => "{group} · {rows.count(row => row[0] == group)}")

  for step in ["Remove", "Remove", "Keep", "Keep 2 ordinary", "Keep them"] { tab.click(step) }
  expect progress(tab) == "3 kept · 2 to remove · 0 unreviewed"
  tab.click("Removals")
  expect tab.texts(css("tbody tr"))
    == table_under("| Tool | Person | Login | Role |").map(row => row.join(" "))
  expect signed_file(tab).contains(`"signed"`)
}
