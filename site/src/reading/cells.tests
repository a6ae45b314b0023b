import ./sheets { read_grid }

fn is_admin(role: Str, answer: Str = "") -> Bool {
  rows = read_grid(:accounts, "Name,Tool,Role,Admin\nAnn,Wiki,\"{role}\",{answer}")?.rows() else []
  read_is_admin(rows[0])
}

test "these roles are an administrator's" {
  expect is_admin(
    each(
      "Non-prod admin",
      "NonProd-AdministratorAccess",
      "Nonprofit Cloud Admin",
      "Casino admin",
      "Owner (not admin)",
    )
  )
}

test "these roles aren't" {
  expect not is_admin(
    each("Non-admin", "Nonadmin", "User (non-admin)", "No admin rights", "Not an administrator")
  )
}
