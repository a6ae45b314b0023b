// The claims share their comparison of spellings with the code, so this tries it from outside.
import ../company { lists_of }
import ../rules/fixtures { today }
import ../rules/queue { assess }
import ../wording
import ./lists { read_lists }

// Each _ is a space, each ^ an apostrophe, and each ~ a place for a mark that can't be seen.
const templates = [
  "Full_name~,Email,Job,Logins\nAnn_O^Neil~,~ann@x.example,Chef^s_help,al1~;_al2\nBo,,Chef^s_help~\nCy,,Pay_clerk",
  "Name,Old_job,Date\n~Ann_O^Neil,Pay_clerk~,2026-01-01",
  "User,Tool\nann~@x.example,Pay_roll\nal1,Pay_roll~\nal2~,~Pay_roll\nCy~,Pay_roll",
  "User,Tool,Last_seen\n~al1,Pay_roll,never",
]

table Disguise | space: Str  | apostrophe: Str | mark: Str {
  plain        | " "         | "'"             | ""
  web_page     | "\u{a0}"    | "'"             | "\u{200b}"
  document     | " \u{202f}" | "\u{2019}"      | "\u{ad}"
  address_book | "\u{3000}"  | "\u{2bc}"       | "\u{200e}"
}

// Each place takes the next disguise. Returns each account's holder and findings, and any remarks.
fn read_disguised(disguises: [Disguise]) -> List<Text> {
  var texts = List<Text>(), used = 0
  for template in templates {
    var text = ""
    for char in template.chars {
      disguise = disguises[used % disguises.size]
      if char is '_' | '^' | '~' { used += 1 }
      match char {
        '_' => text.add(disguise.space)
        '^' => text.add(disguise.apostrophe)
        '~' => text.add(disguise.mark)
        else => text.push_char(char)
      }
    }

    texts.push(text)
  }

  lists = lists_of(staff: texts[0], changes: texts[1], accounts: texts[2], sign_ins: texts[3])
  reading = read_lists(lists, today)
  accounts = assess(reading.directory)
    .map(it => "{reading.directory.account(it.id).holder}: {wording.headlines(it.findings)}")
  accounts + (reading.problems + reading.notices).map(remark => remark.text)
}

test "lists that look the same are read the same" (first: Disguise, rest: List<Disguise>) {
  expect read_disguised([first] + rest) == [
    "0: From an old job · Peers lack it · No sign-in date",
    "0: From an old job · Peers lack it · Never used",
    "0: From an old job · Peers lack it · No sign-in date",
    "2: No peers · No sign-in date",
  ]
}
