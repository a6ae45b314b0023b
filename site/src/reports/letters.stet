// A handover as a message to its recipient.
import ../rules/directory { AccountId, Directory }
import ../rules/handovers { Handover }
import ../rules/queue { Assessment }
import ../rules/review { Review }
import ../wording

pub fn letter(review: Review, assessments: [Assessment], handover: Handover) -> Text {
  directory = review.directory
  var paragraphs: List<Text> = [
    "Dear {directory.person(handover.recipient).name},",
    "The {wording.quarter(directory)} access review needs your help.",
  ]

  for id in handover.to_take_over { paragraphs.push(ask_to_take_over(directory, id)) }
  for id in handover.to_review { paragraphs.push(ask_to_review(review, assessments[Int(id)])) }
  if review.signed is some(date) and not handover.to_review.is_empty() {
    paragraphs.push(
      "The review was signed off on {date}, and takes no more verdicts, so please send your answer to me."
    )
  }

  paragraphs.push("Thank you,\n{directory.person(review.lead).name}")
  paragraphs.join("\n\n")
}

fn ask_to_take_over(directory: Directory, id: AccountId) -> Text {
  account = directory.account(id)
  which = account.qualifier.map(qualifier => " ({qualifier})") else ""
  "Please take over as administrator of {account.tool} from {directory.holder(id).name}, whose account{which} will be removed once you have."
}

fn ask_to_review(review: Review, assessment: Assessment) -> Text {
  id = assessment.id
  directory = review.directory
  account = directory.account(id)
  which = account.qualifier.map(qualifier => ", {qualifier}") else ""
  var lines: List<Text> = [
    "Please say whether to keep or remove {wording.account_title(directory, id)} account ({account.login}{which}).",
  ]
  for finding in assessment.findings { lines.push("– {wording.explain(directory, id, finding)}") }
  if wording.describe_link(directory, id) is some(text) { lines.push("– {text}") }
  for pass in review.entry(id).passes {
    if pass.note != "" {
      lines.push("– {directory.name(pass.sender)} adds: “{pass.note}”")
    }
  }

  lines.join("\n")
}
