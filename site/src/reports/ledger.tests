import ../rules/fixtures { ann }

test "the record says that an account is an administrator's, whatever its role is called" {
  account = Account { holder: ann, tool: "Wiki", login: "ann", role: "Owner", is_admin: true }
  expect role_of(account) == "Owner (admin)"
  expect role_of(Account { ..account, role: "Site Admin" }) == "Site Admin"
  expect role_of(Account { ..account, role: "Non-admin" }) == "Non-admin (admin)"
  expect role_of(Account { ..account, is_admin: false }) == "Owner"
}
