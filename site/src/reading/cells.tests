import ./sheets { read_grid }

fn is_admin(role: Str, answer: Str = "") -> Bool {
  rows = read_grid(:accounts, "Name,Tool,Role,Admin\nAnn,Wiki,\"{role}\",{answer}")?.rows() else []
  read_is_admin(rows[0])
}

test "these roles are an administrator's" {
  expect is_admin(
    each(
      "Non-prod admin",
      "NonProd-AdministratorAccess",
      "Nonprofit Cloud Admin",
      "Casino admin",
      "Owner (not admin)",
    )
  )
}

test "these roles aren't" {
  expect not is_admin(
    each("Non-admin", "Nonadmin", "User (non-admin)", "No admin rights", "Not an administrator")
  )
}

test "an underscore joins a denial to its power, as a hyphen does" {
  expect is_admin("ORG_ADMIN") and is_admin("NON_PROD_ADMIN")
  expect not is_admin("NON_ADMIN")
}

type Power = admin | administrator | owner | superuser | root

table Joint  | text: Str {
  space      | " "
  hyphen     | "-"
  underscore | "_"
  nothing    | ""
}

table Gap    | text: Str {
  space      | " "
  comma      | ", "
  bracket    | " ("
  slash      | "/"
  underscore | "_"
}

table Lead      | text: Str   | denies: Bool {
  nothing       | ""          | false
  non           | "non"       | true
  no            | "No"        | true
  plain_not     | "NOT"       | true
  not_a         | "not a"     | true
  not_an        | "Not an"    | true
  joined_not_an | "IS_NOT_AN" | true
  user_no       | "User no"   | true
  non_prod      | "Non-prod"  | false
  not_any       | "not any"   | false
  notes         | "Notes"     | false
  casino        | "Casino"    | false
  knot          | "Knot"      | false
  accented      | "Sténo"     | false
}

data Mention { lead: Lead, joint: Joint, power: Power, gap: Gap }

test "a role is an administrator's just if one of its mentions isn't denied" (
  mentions: List<Mention>,
) {
  role = mentions.map(it => "{it.lead.text}{it.joint.text}{it.power.name}{it.gap.text}").join("")
  expect is_admin(role) == mentions.any(it => not it.lead.denies)
  expect is_admin(role, answer: "yes") and not is_admin(role, answer: "no")
}

test "whatever comes before it, a mention after a comma isn't denied" (before: Text) {
  expect is_admin_role("{before}, admin") and is_admin_role("{before}éno admin")
}

test "an admin cell that's neither yes nor no is refused, and not guessed" {
  expect is_admin("Member", answer: "billing only") fails Remark { line: 2, .. }
}

fn standing_of(status: Str) -> Standing {
  rows = read_grid(:staff, "Name,Job,Status\nAnn,Clerk,{status}")?.rows() else []
  read_standing(rows[0])
}

test "a status says who is still on the staff" {
  for status in ["", "Active", "current", "Employed", "On leave", "CONTRACTOR"] {
    expect standing_of(status) == :employed
  }

  for status in ["Left", "leaver", "Former", "Inactive", "TERMINATED", "resigned", "Retired"] {
    expect standing_of(status) == :left
  }
}
