// What the cells of a row mean.
import time { Date }
import ../rules/directory { SignIn, Standing }
import ../rules/roles { is_admin_role, sounds_like_admin }
import ./dates { DateOrder, read_date }
import ./sheets { Column, Remark, Row }

pub fn read_standing(row: Row) -> Standing fails Remark {
  match row.cell(:status).lower_ascii() {
    "" | "active" | "current" | "employed" | "on leave" | "contractor" => :employed
    "left" | "leaver" | "former" | "inactive" | "terminated" | "resigned" | "retired" => :left
    else => fail row.remark("“{row.cell(:status)}” isn't a status. Write “active” or “left”.")
  }
}

// An "admin" cell has the last word, and without one the role decides.
pub spec fn is_admin_row(row: Row) -> Bool {
  if row.cell(:admin) == "" {
    sounds_like_admin(row.cell(:role))
  } else {
    row.cell(:admin).to_bool() == true
  }
}

pub fn read_is_admin(row: Row) -> Bool fails Remark {
  claim succeeds == (row.cell(:admin) == "" or row.cell(:admin).to_bool() is not none)
  claim if succeeds { result == is_admin_row(row) }

  answer = row.cell(:admin)
  if answer != "" {
    return answer.to_bool() else fail row.remark("“{answer}” should be “yes” or “no”.")
  }

  is_admin_role(row.cell(:role))
}

pub spec fn is_inactive_row(row: Row) -> Bool {
  status = row.cell(:account_status).lower_ascii()
  status != "" and status != "active" and status != "enabled"
}

pub fn read_inactive_statuses(row: Row) -> List<Text> {
  claim result == if is_inactive_row(row) { [row.cell(:account_status)] } else { [] }

  status = row.cell(:account_status)
  if status.lower_ascii() is "" | "active" | "enabled" { [] } else { [status] }
}

pub fn read_date_cell(row: Row, column: Column, order: DateOrder?) -> Date? fails Remark {
  text = try row.cells.get(column)
  read_date(text, order) catch e {
    fail row.remark(match e {
      :malformed => "“{text}” isn't a date. Write it as 2026-12-31."
      :ambiguous => "“{text}” could be either of two days. Choose the order of dates below."
      :other_order =>
        "“{text}” isn't in the order that's chosen below. Write this list's dates as 2026-12-31."
    })
  }
}

// The spare day allows for time zones.
pub fn is_after_export(date: Date, as_of: Date) -> Bool { time.days_between(as_of, date) > 1 }

// A mistyped year would hide an idle account, or one from an old job.
pub fn read_past_date(row: Row, column: Column, order: DateOrder?, as_of: Date) -> Date?
    fails Remark {
  date = try read_date_cell(row, column, order)
  if is_after_export(date, as_of) {
    fail row.remark("{date} is later than the day these lists were exported.")
  }

  date
}

pub fn read_sign_in(row: Row, order: DateOrder?, as_of: Date) -> SignIn fails Remark {
  if row.cell(:sign_in).lower_ascii().starts_with("never") { return :unused }
  :on(read_past_date(row, :sign_in, order, as_of) else return :unknown)
}

pub fn later_sign_in(one: SignIn, other: SignIn) -> SignIn {
  claim result == one or result == other
  claim every given in [one, other] {
    match given {
      :on(date) => result is :on(latest) and date <= latest
      :unused => result != :unknown
      :unknown => true
    }
  }

  match (one, other) {
    (:on(first), :on(second)) => if first < second { other } else { one }
    (:on(_), _) | (_, :unknown) => one
    else => other
  }
}
