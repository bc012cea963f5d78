// Cuts a register's journal into transactions. A transaction is all that one register did with one
// basket at one go.
import ./entry { Change, Entry, Event, LineId, LocalTime }
import ./journals { Journal }
import ./money { Payment, Usd }

pub type Start =
  | fresh
  | resumes(LineId)
  | unknown  // Its first line is missing.

pub type Ending =
  | finished
  | suspended
  | canceled
  | restarted
  | unfinished  // The journal ends, or goes on to another basket, without closing this one.

pub fn Ending.is_resumable(self) -> Bool { self is :suspended | :restarted }

pub data Step { line: LineId, change: Change }

pub data Transaction {
  id: LineId,
  start: Start,
  last_time: LocalTime,
  steps: List<Step> = [],
  payments: List<Payment> = [],
  change_given: Usd = 0,
  refunded: Usd = 0,
  ending: Ending = :unfinished,
  is_post_voided: Bool = false,
  has_lost_lines: Bool = false,
}

pub fn Transaction.is_canceled(self) -> Bool { @ending is :canceled or @is_post_voided }

pub fn Transaction.money_kept(self) -> Usd {
  claim result == kept(self)

  money.total(@payments) - @change_given - @refunded
}

pub fn cut(journal: Journal) -> List<Transaction> {
  // Every payment, all change and every CANCEL's refund is in just one transaction.
  claim result.sum(each => kept(each)) == journal.entries.sum(line => money_taken(line.event))

  // Each is named for a line of its own, which says how it starts.
  claim every id: LineId {
    result.count(each => each.id == id) <= journal.entries.count(line => line.id == id)
  }

  claim every each in result { starts_in(each.id, each.start, journal.entries) }

  // Whatever was rung up is in just one of them, in order.
  claim result.flat_map(each => each.steps) == journal.entries.flat_map(line => steps_in(line))

  // So is each payment, in its own tender, and change isn't mistaken for a refund.
  claim result.flat_map(each => each.payments)
    == journal.entries.flat_map(line => payments_on(line))
  claim result.sum(each => each.change_given) == journal.entries.sum(line => change_on(line))

  var cutter = Cutter {}
  for at, each in journal.entries {
    invariant cutter.money() == journal.entries[..at].sum(line => money_taken(line.event))
    invariant every id: LineId {
      cutter.all().count(cut_out => cut_out.id == id)
        <= journal.entries[..at].count(line => line.id == id)
    }

    invariant every cut_out in cutter.all() {
      starts_in(cut_out.id, cut_out.start, journal.entries)
    }

    invariant cutter.steps() == journal.entries[..at].flat_map(line => steps_in(line))
    invariant cutter.payments() == journal.entries[..at].flat_map(line => payments_on(line))
    invariant cutter.change() == journal.entries[..at].sum(line => change_on(line))

    cutter.follow(each)
  }

  cutter.close(:unfinished)
  cutter.closed
}

type Cutter { open: Transaction? = none, closed: List<Transaction> = [] }

fn Cutter.follow(edit self, line: Entry) {
  claim if line.event is :take_back(_) { self == old self }
  claim @money() == (old self).money() + money_taken(line.event)
  claim @steps() == (old self).steps() + steps_in(line)
  claim @payments() == (old self).payments() + payments_on(line)
  claim @change() == (old self).change() + change_on(line)
  claim every id: LineId {
    @all().count(each => each.id == id)
      <= (old self).all().count(each => each.id == id) + if line.id == id { 1 } else { 0 }
  }

  claim every each in @all() {
    (each.id, each.start) == (line.id, start_at(line.event))
      or any was in (old self).all() { (each.id, each.start) == (was.id, was.start) }
  }

  match line.event {
    :begin => @start(line, :fresh)
    :resume(id) => @start(line, :resumes(id))
    :ring(change) => @current(line).steps.push(Step { line: line.id, change })
    :pay(payment) => @current(line).payments.push(payment)
    :give_change(amount) => @current(line).change_given += amount
    :end => @close_at(line, :finished)
    :suspend => @close_at(line, :suspended)
    :cancel(refunds) => {
      @current(line).refunded += money.total(refunds)
      @close(:canceled)
    }
    :restart => @close(:restarted)
    :lost(_) => if edit @open is some(open) { open.has_lost_lines = true }
    :post_void(_, _) | :take_back(_) | :drawer(_) | :training => {}
  }
}

fn Cutter.start(edit self, line: Entry, take start: Start) {
  @close(:unfinished)
  @open = Transaction { id: line.id, start, last_time: line.time }
}

// Returns the transaction that this line belongs to, and opens one if there's none, so that no
// payment is overlooked.
fn Cutter.current(edit self, line: Entry) -> edit Transaction {
  if @open is none { @start(line, :unknown) }
  edit open = @open else panic("a transaction was just opened")
  open.last_time = line.time
  open
}

fn Cutter.close_at(edit self, line: Entry, ending: Ending) {
  _ = @current(line)
  @close(ending)
}

fn Cutter.close(edit self, ending: Ending) {
  if @open.take() is some(open) { @closed.push(Transaction { ..open, ending }) }
}

// What a line takes from a customer in any tender, less what it hands back. A POSTVOID or a
// RETURN belongs to no transaction.
pub spec fn money_taken(event: Event) -> Usd {
  match event {
    :pay(payment) => payment.amount
    :give_change(amount) => -Usd(amount)
    :cancel(refunds) => -refunds.sum(refund => Usd(refund.amount))
    else => 0
  }
}

pub spec fn kept(transaction: Transaction) -> Usd {
  transaction.payments.sum(payment => Usd(payment.amount))
    - transaction.change_given
    - transaction.refunded
}

spec fn Cutter.money(self) -> Usd {
  @closed.sum(each => kept(each)) + if @open is some(open) { kept(open) } else { 0 }
}

pub spec fn starts_in(id: LineId, start: Start, entries: [Entry]) -> Bool {
  any line in entries { line.id == id and start == start_at(line.event) }
}

spec fn start_at(event: Event) -> Start {
  match event {
    :begin => :fresh
    :resume(id) => :resumes(id)
    else => :unknown
  }
}

spec fn steps_in(line: Entry) -> [Step] {
  if line.event is :ring(change) { [Step { line: line.id, change }] } else { [] }
}

spec fn payments_on(line: Entry) -> [Payment] {
  if line.event is :pay(payment) { [payment] } else { [] }
}

spec fn change_on(line: Entry) -> Usd {
  if line.event is :give_change(amount) { amount } else { 0 }
}

spec fn Cutter.all(self) -> [Transaction] {
  if @open is some(open) { @closed + [open] } else { @closed }
}

spec fn Cutter.steps(self) -> [Step] {
  @closed.flat_map(each => each.steps) + if @open is some(open) { open.steps } else { [] }
}

spec fn Cutter.payments(self) -> [Payment] {
  @closed.flat_map(each => each.payments) + if @open is some(open) { open.payments } else { [] }
}

spec fn Cutter.change(self) -> Usd {
  @closed.sum(each => each.change_given) + if @open is some(open) { open.change_given } else { 0 }
}
