import ../rules/fixtures { small_review }
import ../rules/queue { assess }
import ./ledger { all_lines }

fn login_cell(login: Str) -> Text {
  review = small_review()
  line = all_lines(review, assess(review.directory))[0]
  csv.rows(spreadsheet(review, [Line { ..line, login }]), ',')[1][1]
}

// A spreadsheet leaves a cell as it is if that starts with an apostrophe.
test login_cell {
  "00123"                 => "'00123"
  "1E5"                   => "'1E5"
  "108234567890123456789" => "'108234567890123456789"
  "=1+1"                  => "'=1+1"
  "123"                   => "123"
  "bo2@x.example"         => "bo2@x.example"
}
