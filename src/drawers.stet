// The cash to expect in each drawer. It's worked out from one register's lines alone, because cash
// stays where it was put, whatever becomes of the basket.
import ./entry { DrawerEvent, Entry, Event, LineId, LocalTime, ReturnSlip }
import ./findings { Finding, money_reported }
import ./journals { Journal }
import ./money { Payment, Usd }

pub data CashFlow {
  float: Usd = 0,
  payments: Usd = 0,
  paid_in: Usd = 0,
  change: Usd = 0,
  refunds: Usd = 0,
  paid_out: Usd = 0,
  dropped: Usd = 0,
}

// One drawer, from an OPEN to the next CLOSE or OPEN. It's in doubt if a line of its shift is lost,
// or if it has no OPEN. Nothing shows whether that OPEN was lost or never written, and the float is
// unknown either way, so the reports say of both that lines are missing.
pub type Drawer {
  pub readonly id: LineId,
  pub readonly opened: LocalTime,
  pub readonly closed: LocalTime? = none,
  pub readonly flow: CashFlow = CashFlow {},
  pub readonly counted: Usd? = none,
  pub readonly is_in_doubt: Bool = false,
  pub readonly lines: ProofOnly<List<Entry>> = proof_only([]),  // those that needed it
}
  // A drawer holds the cash of its own lines, and they never run on into the next shift.
  claim balance(@flow) == @lines.sum(line => cash_moved(line.event))
  claim is_one_shift(@lines, @closed, @counted)
  claim every line in @lines { line.id.register == @id.register }

pub fn Drawer.expected(self) -> Usd {
  claim result == balance(@flow)

  cash_in = @flow.float + @flow.payments + @flow.paid_in
  cash_in - @flow.change - @flow.refunds - @flow.paid_out - @flow.dropped
}

// How much more was counted than expected. It's negative if the drawer is short.
pub fn Drawer.over(self) -> Usd? { (try @counted) - @expected() }

pub fn follow(journal: Journal, edit findings: List<Finding>) -> List<Drawer> {
  // Every cent that the register took in or gave out is expected in just one of its drawers.
  claim result.sum(drawer => balance(drawer.flow))
    == journal.entries.sum(line => cash_moved(line.event))

  // And that's the drawer of the shift that it moved in.
  claim are_shifts(result, journal.entries)

  claim money_reported(findings) == money_reported(old findings)

  var drawers = List<Drawer>()
  for at, line in journal.entries {
    // Both claims hold of the lines so far.
    invariant are_shifts(drawers, journal.entries[..at])
    invariant drawers.sum(drawer => balance(drawer.flow))
      == journal.entries[..at].sum(each => cash_moved(each.event))

    is_open = drawers.last() is some(last) and last.closed is none
    if line.event is :drawer(:open(_)) {
      drawers.push(Drawer { id: line.id, opened: line.time })
    } else if not is_open {
      if not needs_drawer(line.event) { continue }
      findings.push(Finding { line: line.id, issue: :drawer_not_open })
      drawers.push(Drawer { id: line.id, opened: line.time, is_in_doubt: true })
    }

    spec before = drawers
    spec last_at = drawers.size - 1
    prove drawers.flat_map(drawer => drawer.lines)
      == journal.entries[..at].filter(each => needs_drawer(each.event))
    drawers[drawers.size - 1].record(line)
    prove drawers == before[..last_at] + [drawers[last_at]]
  }

  drawers
}

pub fn needs_drawer(event: Event) -> Bool {
  claim result == (cash_moved(event) != 0 or event is :drawer(:open(_) | :close(_)))

  match event {
    :pay(payment) => cash_part(payment) != 0
    :cancel(refunds) | :post_void(_, refunds) | :take_back(ReturnSlip { refunds, .. }) =>
      refunds.any(refund => cash_part(refund) != 0)
    :give_change(amount) | :drawer(:paid_in(amount) | :paid_out(amount) | :drop(amount)) =>
      amount != 0
    :drawer(:open(_) | :close(_)) => true
    :drawer(:no_sale) => false
    :begin | :resume(_) | :ring(_) | :end | :suspend | :restart | :training | :lost(_) => false
  }
}

fn Drawer.record(edit self, line: Entry) {
  proved require @closed is none and (line.event is not :drawer(:open(_)) or @lines.is_empty())
  proved require line.id.register == @id.register
  claim balance(@flow) == balance(old @flow) + cash_moved(line.event)
  claim @lines == if needs_drawer(line.event) { old @lines + [line] } else { old @lines }

  @lines = proof_only(if needs_drawer(line.event) { @lines + [line] } else { @lines })
  match line.event {
    :pay(payment) => @flow.payments += cash_part(payment)
    :give_change(amount) => @flow.change += amount
    :cancel(refunds) | :post_void(_, refunds) | :take_back(ReturnSlip { refunds, .. }) =>
      @flow.refunds += refunds.sum(refund => cash_part(refund))
    :drawer(:open(amount)) => @flow.float += amount
    :drawer(:paid_in(amount)) => @flow.paid_in += amount
    :drawer(:paid_out(amount)) => @flow.paid_out += amount
    :drawer(:drop(amount)) => @flow.dropped += amount
    :drawer(:close(counted)) => {
      @closed = line.time
      @counted = counted
    }
    :lost(_) => @is_in_doubt = true
    :drawer(:no_sale)
      | :begin
      | :resume(_)
      | :ring(_)
      | :end
      | :suspend
      | :restart
      | :training => {}
  }
}

fn cash_part(payment: Payment) -> Usd {
  if payment.tender == :cash { payment.amount } else { 0 }
}

pub spec fn balance(flow: CashFlow) -> Usd {
  flow.float
    + flow.payments
    + flow.paid_in
    - flow.change
    - flow.refunds
    - flow.paid_out
    - flow.dropped
}

// What a line puts into the drawer, or takes out of it.
spec fn cash_moved(event: Event) -> Usd {
  match event {
    :pay(Payment { tender: :cash, amount }) => amount
    :drawer(:open(amount) | :paid_in(amount)) => amount
    :give_change(amount) | :drawer(:paid_out(amount) | :drop(amount)) => -Usd(amount)
    :cancel(refunds) | :post_void(_, refunds) | :take_back(ReturnSlip { refunds, .. }) =>
      -refunds.sum(each => if each.tender is :cash { Usd(each.amount) } else { 0 })
    else => 0
  }
}

// An OPEN can only be the first of a drawer's lines, and a CLOSE the last.
spec fn is_one_shift(lines: [Entry], closed: LocalTime?, counted: Usd?) -> Bool {
  (every at in 1..lines.size {
    lines[at].event is not :drawer(:open(_)) and lines[at - 1].event is not :drawer(:close(_))
  })
    and if lines.last() is some(last) and last.event is :drawer(:close(amount)) {
      closed == last.time and counted == amount
    } else {
      closed is none and counted is none
    }
}

// The drawers share out the lines that need one, in order, and with none left over. Each is named
// for its first line, and lasts until it's closed or the next is opened.
spec fn are_shifts(drawers: [Drawer], entries: [Entry]) -> Bool {
  drawers.flat_map(drawer => drawer.lines) == entries.filter(line => needs_drawer(line.event))
    and (every drawer in drawers {
      drawer.lines.first() is some(first) and first.id == drawer.id and first.time == drawer.opened
    })
    and every at in 1..drawers.size {
      drawers[at - 1].closed is not none
        or (drawers[at].lines.first() is some(first) and first.event is :drawer(:open(_)))
    }
}
