// Joins transactions into baskets, by the transaction that each RESUME names. Times play no part,
// since two registers' clocks may disagree.
import ./entry { LineId }
import ./money { Usd }
import ./transactions { Transaction, kept }

// `parent` is the position of the part that this one resumes.
data Part { transaction: Transaction, parent: Size?, is_resumed: Bool }

// Every transaction of one basket. It's a tree, since a suspended basket can be resumed twice.
pub type History { parts: List<Part> }
  claim is_tree(@parts)

// Puts each transaction in exactly one history.
pub fn link(take all: List<Transaction>) -> List<History> {
  claim is_permutation(transactions_in(result), old all)
  claim result.sum(history => history.kept()) == (old all).sum(each => kept(each))

  resumable =
    Set.of(all.filter_map(each => if each.ending.is_resumable() { each.id } else { none }))
  var resumed_by = Map<LineId, List<Size>>(), firsts = List<Size>(), others = List<Size>()
  for at, transaction in all {
    invariant every done in 0..at { firsts.has(done) or others.has(done) }
    invariant every id, positions in resumed_by {
      every each in positions {
        all.get(each) is some(resumer) and resumer.start == :resumes(id)
      }
    }

    if transaction.start is :resumes(id) and resumable.has(id) {
      resumed_by.get_or_insert(id, []).push(at)
      others.push(at)
    } else {
      firsts.push(at)
    }
  }

  var unlinked = List<Transaction?>()
  for transaction in take all { unlinked.push(transaction) }
  prove every at in 0..unlinked.size { (firsts + others).has(at) }

  // The others have all been taken by their turn, unless damaged journals resume in a circle.
  var histories = List<History>()
  turns = firsts + others
  for turn, at in turns {
    invariant unlinked.size == (old all).size
    invariant every each in 0..unlinked.size {
      unlinked[each] is none or unlinked[each] == (old all)[each]
    }

    invariant every each: Transaction {
      transactions_in(histories).count_of(each) + times_left(unlinked, each)
        == (old all).count_of(each)
    }

    invariant every done in 0..turn { unlinked.get(turns[done]) is some(slot) and slot is none }

    if unlinked[at].take() is some(first) { histories.push(grow(first, resumed_by, edit unlinked)) }
  }

  prove every slot in unlinked { slot is none }
  prove is_permutation(transactions_in(histories), old all)
  proof money_adds_up(histories)
  histories
}

fn grow(
  take first: Transaction,
  resumed_by: Map<LineId, List<Size>>,
  edit unlinked: List<Transaction?>,
) -> History {
  proved require every id, positions in resumed_by {
    every at in positions {
      if unlinked.get(at) is some(some(resumer)) { resumer.start == :resumes(id) }
    }
  }

  claim are_moved(result.parts, old first, old unlinked, unlinked)
  claim unlinked.size == old unlinked.size
  claim every at in 0..unlinked.size { unlinked[at] is none or unlinked[at] == (old unlinked)[at] }

  var parts: List<Part> = [Part { transaction: first, parent: none, is_resumed: false }]
  var parent = 0
  while parent < parts.size {
    // A transaction only ever moves from `unlinked` to `parts`.
    invariant are_moved(parts, old first, old unlinked, unlinked)

    if resumed_by.get(parts[parent].transaction.id) is some(positions) {
      for at in positions {
        transaction = unlinked[at].take() else continue
        parts[parent].is_resumed = true
        parts.push(Part { transaction, parent, is_resumed: false })
      }
    }

    parent += 1
  }

  History { parts }
}

pub fn History.transaction(self, at: Size) -> read Transaction { @parts[at].transaction }

// The positions of the transactions that nothing resumes.
pub fn History.ends(self) -> List<Size> {
  var ends = List<Size>()
  for at, part in @parts {
    if not part.is_resumed { ends.push(at) }
  }

  ends
}

// The positions of the transactions from the basket's first to this one.
pub fn History.path_to(self, end: Size) -> List<Size> {
  claim result.size > 0 and result[0] == 0 and result[result.size - 1] == end
  claim every at in result { at < @transactions().size }
  claim every at in 1..result.size {
    @transactions()[result[at]].start == :resumes(@transactions()[result[at - 1]].id)
  }

  var path: List<Size> = [end], at = end
  while @parts[at].parent is some(parent) {
    path.push(parent)
    at = parent
  }

  path.reverse()
  path
}

// For each transaction, whether it was canceled, or one that leads back to it was.
pub fn History.cancellations(self) -> List<Bool> {
  claim result.size == @transactions().size
  claim every at in 0..result.size {
    if @is_canceled_from(at) { result[at] }
  }

  var marks = @parts.map(part => part.transaction.is_canceled())
  for at in reverse 0..@parts.size {
    // A part comes after its parent, so one pass from the end takes a mark all the way back.
    invariant marks.size == @parts.size and are_passed_back(marks, @parts, at)
    invariant every each, part in @parts {
      if part.transaction.is_canceled() { marks[each] }
    }

    if marks[at] and @parts[at].parent is some(parent) { marks[parent] = true }
  }

  prove every from: Size, to: Size {
    if from < marks.size and marks[from] and leads_back(@parts, from, to) { marks.get(to) == true }
  } by {
    if from < marks.size { marks_lead_back(marks, @parts, from, to) }
  }

  marks
}

pub fn History.money_kept(self) -> Usd {
  claim result == @kept()

  @parts.sum(part => part.transaction.money_kept())
}

pub spec fn History.kept(self) -> Usd { @transactions().sum(each => kept(each)) }

pub spec fn History.transactions(self) -> [Transaction] { @parts.map(part => part.transaction) }

// A CANCEL or a POSTVOID canceled this transaction, or one that leads back to it by RESUMEs.
pub spec fn History.is_canceled_from(self, at: Int) -> Bool {
  any other in 0..@parts.size {
    (@parts[other].transaction.ending is :canceled or @parts[other].transaction.is_post_voided)
      and leads_back(@parts, other, at)
  }
}

spec fn leads_back(parts: [Part], from: Int, to: Int) -> Bool {
  decreases max(from, 0)

  from == to
    or (parts.get(from) is some(part)
      and part.parent is some(parent)
      and parent < from
      and leads_back(parts, parent, to))
}

// Each marked part from `start` on has its parent marked too.
spec fn are_passed_back(marks: [Bool], parts: [Part], start: Int) -> Bool {
  every at, part in parts {
    if at >= start and marks.get(at) == true and part.parent is some(parent) {
      marks.get(parent) == true
    }
  }
}

pub spec fn transactions_in(all: [History]) -> [Transaction] {
  all.flat_map(history => history.transactions())
}

// The parts are `first`, and just what has been taken from among the unlinked.
spec fn are_moved(
  parts: [Part],
  first: Transaction,
  before: [Transaction?],
  after: [Transaction?],
) -> Bool {
  every each: Transaction {
    parts.map(part => part.transaction).count_of(each) + times_left(after, each)
      == [first].count_of(each) + times_left(before, each)
  }
}

spec fn times_left(unlinked: [Transaction?], transaction: Transaction) -> Int {
  unlinked.count(slot => slot == transaction)
}

// Every part but the first names an earlier one in its RESUME.
spec fn is_tree(parts: [Part]) -> Bool {
  parts.size > 0 and parts[0].parent is none and every at in 1..parts.size {
    parts[at].parent is some(parent)
      and parent < at
      and parts[at].transaction.start == :resumes(parts[parent].transaction.id)
  }
}

proof fn money_adds_up(all: [History]) {
  claim all.sum(history => history.kept()) == transactions_in(all).sum(each => kept(each))

  if all.size > 0 { money_adds_up(all[..all.size - 1]) }
}

proof fn marks_lead_back(marks: [Bool], parts: [Part], from: Int, to: Int) {
  require marks.size == parts.size and are_passed_back(marks, parts, 0) and 0 <= from < parts.size
  claim if marks[from] and leads_back(parts, from, to) { marks.get(to) == true }
  decreases from

  if parts[from].parent is some(parent) and parent < from {
    marks_lead_back(marks, parts, parent, to)
  }
}
