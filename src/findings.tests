const id = LineId { register: "R1", number: 7 }

fn remark(issue: Issue) -> Text { "{issue.severity()}: {issue.message()}" }

test "what happens on an ordinary day is a note" {
  issues: List<Issue> = [
    :unfinished,
    :canceled,
    :post_voided,
    :cut_off,
    :recovered,
    :never_resumed,
    :refused(:no_items),
    :overage(Overage { kind: :coupon, code: "M", amount: 0.01 }),
    :return_not_checked(id),
  ]
  expect issues.map(issue => remark(issue)) == [
    "note: no sale: the basket was never finished",
    "note: no sale: the basket was canceled",
    "note: no sale: it was canceled afterward",
    "note: no sale: a restart cut the basket off",
    "note: counted as a sale: a restart cut the basket off after it was paid in full",
    "note: no sale: the basket was suspended and never resumed",
    "note: no sale: the basket is empty",
    "note: coupon M has 0.01 of overage",
    "note: return not checked: R1#7 is older than these journals",
  ]
}

test "whatever casts doubt on the books is a problem" {
  issues: List<Issue> = [
    :lines_missing(2),
    :copies_differ,
    :drawer_not_open,
    :unmatched_void,
    :incomplete,
    :nothing_to_resume(id),
    :already_sold(id),
    :refused(:discount_too_large("C")),
    :no_sale_to_return(id),
    :no_unit_left(id, "A"),
  ]
  expect issues.map(issue => remark(issue)) == [
    "problem: 2 lines are missing or unreadable here",
    "problem: different lines have this number, so none of them was used",
    "problem: the drawer is used with no OPEN before it, so its float is unknown",
    "problem: this void matches nothing earlier in its basket",
    "problem: no sale: some of the basket's lines are missing",
    "problem: no sale: RESUME R1#7 doesn't lead back to the basket's start",
    "problem: no sale: the basket is already counted, as R1#7",
    "problem: no sale: discount C is worth more than its items",
    "problem: no return: R1#7 is no sale",
    "problem: no return: sale R1#7 has no A left",
  ]
}

test "a problem with money says how much, and which way it went" {
  expect remark(:unexplained_money(0.01)) == "problem: 0.01 was taken that belongs to no sale"
  expect remark(:unexplained_money(-0.01)) == "problem: 0.01 too much was handed back"
  expect remark(:wrong_refund(0.01)) == "problem: 0.01 too little was handed back"
  expect remark(:wrong_refund(-0.01)) == "problem: 0.01 too much was handed back"
  expect remark(:nothing_to_post_void(id, 3.00))
    == "problem: 3.00 was handed back for R1#7, which is no transaction in these journals"
  expect remark(:refused(:unbalanced(3.00, 2.99)))
    == "problem: no sale: it comes to 3.00, but 2.99 was paid"
}
