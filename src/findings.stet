// What a person should know about the journals, besides the sales and the drawers.
import ./discounts { Overage }
import ./entry { LineId }
import ./money { Usd }
import ./sale { Refusal }

// A problem needs looking into. A note is part of an ordinary day.
pub type Severity = note | problem

pub type Issue =
  | lines_missing(count: Int)
  | copies_differ
  | drawer_not_open
  | unmatched_void
  | unfinished
  | incomplete
  | canceled
  | post_voided
  | nothing_to_post_void(LineId, refunded: Usd)
  | cut_off
  | recovered
  | overage(Overage)
  | never_resumed
  | nothing_to_resume(LineId)
  | already_sold(receipt: LineId)
  | refused(Refusal)
  | unexplained_money(Usd)  // What a basket took and didn't hand back, less what it sold.
  | return_not_checked(LineId)
  | no_sale_to_return(LineId)
  | no_unit_left(receipt: LineId, code: Text)
  | wrong_refund(owed: Usd)  // What was due for a RETURN, less what it handed back.

pub data Finding { line: LineId, issue: Issue }

pub fn Issue.severity(self) -> Severity {
  claim if money_in(self) != 0 { result == :problem }

  match self {
    :unfinished | :cut_off | :recovered | :never_resumed | :refused(:no_items) => :note
    :canceled | :post_voided | :overage(_) | :return_not_checked(_) => :note
    :nothing_to_post_void(_, _) | :drawer_not_open => :problem
    :lines_missing(_) | :copies_differ | :incomplete | :nothing_to_resume(_) => :problem
    :unmatched_void | :refused(_) | :already_sold(_) | :unexplained_money(_) => :problem
    :no_sale_to_return(_) | :no_unit_left(_, _) | :wrong_refund(_) => :problem
  }
}

pub fn Issue.message(self) -> Text {
  match self {
    :lines_missing(count) => "{count.with_noun("line is", "lines are")} missing or unreadable here"
    :copies_differ => "different lines have this number, so none of them was used"
    :drawer_not_open => "the drawer is used with no OPEN before it, so its float is unknown"
    :unmatched_void => "this void matches nothing earlier in its basket"
    :unfinished => "no sale: the basket was never finished"
    :incomplete => "no sale: some of the basket's lines are missing"
    :canceled => "no sale: the basket was canceled"
    :post_voided => "no sale: it was canceled afterward"
    :nothing_to_post_void(id, refunded) =>
      "{refunded} was handed back for {id}, which is no transaction in these journals"
    :cut_off => "no sale: a restart cut the basket off"
    :recovered => "counted as a sale: a restart cut the basket off after it was paid in full"
    :overage(overage) => "{overage.kind} {overage.code} has {overage.amount} of overage"
    :never_resumed => "no sale: the basket was suspended and never resumed"
    :nothing_to_resume(id) => "no sale: RESUME {id} doesn't lead back to the basket's start"
    :already_sold(receipt) => "no sale: the basket is already counted, as {receipt}"
    :refused(:no_items) => "no sale: the basket is empty"
    :refused(:discount_too_large(code)) => "no sale: discount {code} is worth more than its items"
    :refused(:unbalanced(total, paid)) => "no sale: it comes to {total}, but {paid} was paid"
    :unexplained_money(amount) | :wrong_refund(amount) if amount < 0 =>
      "{-amount} too much was handed back"
    :unexplained_money(amount) => "{amount} was taken that belongs to no sale"
    :wrong_refund(owed) => "{owed} too little was handed back"
    :return_not_checked(id) => "return not checked: {id} is older than these journals"
    :no_sale_to_return(id) => "no return: {id} is no sale"
    :no_unit_left(receipt, code) => "no return: sale {receipt} has no {code} left"
  }
}

// The money that these findings say was taken, less what they say was handed back, outside any
// sale or return.
pub spec fn money_reported(findings: [Finding]) -> Usd {
  findings.sum(finding => money_in(finding.issue))
}

pub spec fn money_in(issue: Issue) -> Usd {
  match issue {
    :unexplained_money(amount) | :wrong_refund(amount) => amount
    :nothing_to_post_void(_, refunded) => -refunded
    else => 0
  }
}
