// The proofs stop at lines and requests. These read back the text that's written from them.
import csv
import time { Date }
import ../rules/directory { AccountId, PersonId }
import ../rules/entry { Verdict }
import ../rules/fixtures { ann, pass, small_review, today, verdict }
import ../rules/handovers { handovers }
import ../rules/queue { assess }
import ../rules/review { Review }
import ./ledger { all_lines, removal_lines }
import ./letters { letter }
import ./record { record_document }
import ./spreadsheet { spreadsheet }

// One of the small review's five people, or the one account that they hold.
table Who | person: Str | tool: Str {
  ann     | "Ann"       | "Mail"
  bo      | "Bo"        | "Wiki"
  cy      | "Cy"        | "Wiki"
  di      | "Di"        | "Wiki"
  ed      | "Ed"        | "Wiki"
}

type Answer = keep | remove | leave_to(Who) | pass_to(Who) | withdraw

// What's been said of each account, with the latest last.
type Answers = Map<Who, List<Answer>>

// This would break a row in two if it weren't quoted or escaped.
const awkward_note = "Yes, \"really\"\n</td></tr><tr><td><h2>"

// Gives each answer as whoever may, and leaves out those that the rules refuse.
fn play(steps: [(Who, Answer)]) -> (Review, Answers) {
  var review = small_review(), answers = Map.of(Who.all, who => (who, List<Answer>()))
  for (who, answer) in steps {
    give(edit review, AccountId(Int(who)), answer) catch _ { continue }
    if answer == :withdraw { answers[who].pop() } else { answers[who].push(answer) }
  }

  (review, answers)
}

fn give(edit review: Review, id: AccountId, answer: Answer) {
  kept = Verdict { ..verdict(review.reviewer(id), :keep), note: awkward_note }
  match answer {
    :keep => review.decide(id, kept)
    :remove => review.decide(id, Verdict { ..kept, choice: :remove(none) })
    :leave_to(heir) => review.decide(id, Verdict { ..kept, choice: :remove(PersonId(Int(heir))) })
    :pass_to(other) => review.pass_on(id, pass(kept.reviewer, PersonId(Int(other))))
    :withdraw => review.withdraw(id, review.last_actor(id) else ann)
  }
}

fn ending_in(answers: Answers, heading: Str) -> List<Who> {
  Who.all.filter(
    who => heading == match answers[who].last() {
      some(:keep) => "Keep"
      some(:remove | :leave_to(_)) => "Remove"
      else => "Unreviewed"
    }
  )
}

const headings = ["Remove", "Unreviewed", "Keep"]

fn expected_rows(answers: Answers, heading: Str) -> List<Text> {
  ending_in(answers, heading).map(who => "{who.tool} {who.name} {who.person} {heading}")
}

fn read_sheet(text: Str) -> List<Text> {
  csv.rows(text, ',')[1..].map(row => "{row[0]} {row[1]} {row[2]} {row[6]}")
}

test "the record's spreadsheet has each account once, and the removal list just the removals" (
  steps: List<(Who, Answer)>,
) {
  (review, answers) = play(steps)
  assessments = assess(review.directory)
  expect read_sheet(spreadsheet(review, all_lines(review, assessments)))
    == headings.flat_map(heading => expected_rows(answers, heading))

  removals = spreadsheet(review, removal_lines(review, assessments))
  expect read_sheet(removals) == expected_rows(answers, "Remove")
  for at, who in ending_in(answers, "Remove") {
    warning = if answers[who].last() is some(:leave_to(heir)) {
      "First make {heir.person} an administrator."
    } else {
      ""
    }

    notes = csv.rows(removals, ',')[at + 1][9]
    expect notes.starts_with(warning) and notes.contains("First make") == (warning != "")
  }
}

test "every row of a spreadsheet ends with the lead's signature, whoever judged it" (
  steps: List<(Who, Answer)>,
  is_signed: Bool,
) {
  var review = play(steps).0
  if is_signed { review.sign_off(ann, Date { year: 2027, month: 2, day: 3 }) }
  signature: Text = if is_signed { "Ann|2027-02-03" } else { "|" }
  assessments = assess(review.directory)
  for lines in [all_lines(review, assessments), removal_lines(review, assessments)] {
    endings = csv.rows(spreadsheet(review, lines), ',').map(row => row[10..].join("|"))
    expect endings[0] == "Signed off by|Signed off on"
    expect endings[1..] == List.filled(lines.size, signature)
  }
}

test "the printable record has each account once, under its verdict, and counts them" (
  steps: List<(Who, Answer)>,
) {
  (review, answers) = play(steps)
  document = record_document(review, assess(review.directory)).text()
  sections = document.split_text("<h2>")
  expect sections.size == 4
  for at, heading in headings {
    (listed, rows) = (ending_in(answers, heading), sections[at + 1].split_text("<tr><td>"))
    expect rows[0].starts_with("{heading} ({listed.size})") and rows.size == listed.size + 1
    for i, who in listed {
      expect rows[i + 1].starts_with(who.tool) and rows[i + 1].contains("· {who.name}<")
    }
  }

  counts = headings.map(heading => ending_in(answers, heading).size)
  expect sections[0].contains(
    ": {counts[2]} to keep, {counts[0]} to remove and {counts[1]} left unreviewed."
  )
}

test "each colleague's letter asks just what's been left with them" (steps: List<(Who, Answer)>) {
  (review, answers) = play(steps)
  letters = handovers(review).map(handover => letter(review, assess(review.directory), handover))
  for recipient in Who.all {
    text = letters.filter(it => it.starts_with("Dear {recipient.person},")).join("")
    for who in Who.all {
      last = answers[who].last()
      expect text.count("administrator of {who.tool} from {who.person},")
        == if last == :leave_to(recipient) { 1 } else { 0 }
      expect text.count("keep or remove {who.person}'s {who.tool} account")
        == if last == :pass_to(recipient) { 1 } else { 0 }
    }
  }
}

test "a letter warns just if the review would refuse a verdict that it asks for" (
  steps: List<(Who, Answer)>,
  is_signed: Bool,
) {
  var review = play(steps).0
  if is_signed { review.sign_off(ann, today) }
  for handover in handovers(review) {
    expect letter(review, assess(review.directory), handover).contains("takes no more verdicts")
      == handover.to_review.any(id => not review.awaits(id, handover.recipient))
  }
}
