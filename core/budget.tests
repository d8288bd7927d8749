fn two_to(n: Size) -> Integer { Integer.from_int(1).shl(n) }

test "an integer is kept up to the limit, and a product may be twice as long" {
  var budget = Budget.new(1000)
  expect budget.keep(two_to(999).neg()) succeeds
  expect budget.keep(two_to(1000)) fails :too_large
  expect budget.mul(two_to(999), two_to(999)) == two_to(1998)
  expect budget.mul(two_to(999), two_to(1000)) fails :too_large
}

test "a word is allowed at any limit" {
  var budget = Budget.new(1)
  expect budget.keep(Integer.from_int(Int.min_value())) succeeds
}

test "cheap parts never run out, and don't save up for a costly one" {
  var budget = Budget.new(1000)
  cost = each(0, terms_per_part)
  for _ in 0..100 {
    budget.start_part(1 << 30)
    budget.spend(cost)
  }

  budget.start_part(1 << 30)
  expect budget.spend(8000 + terms_per_part) succeeds
  expect budget.spend(1) fails :too_large
}

test "a run of parts may take twice the extra terms that one may" {
  var budget = Budget.new(1000)
  debt = debt_after(debt_after(debt_after(0, 0), 8000 + terms_per_part), 7000 + terms_per_part)
  budget.start_part(1 << 30, debt: debt)
  expect budget.spend(1000 + terms_per_part) succeeds
  expect budget.spend(1) fails :ran_out
}

test "only a square has a root" (n: i32) {
  var budget = Budget.new(1000)
  root = Integer.from_int(n).abs().add_int(1).shl(100)
  square = root.mul(root)
  expect budget.sqrt(square) == root
  expect budget.sqrt(each(square.neg(), square.add_int(1), square.sub_int(1))) is none
}
