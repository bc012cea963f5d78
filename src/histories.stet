// Joins transactions into baskets, by the transaction that each RESUME names. Times play no part,
// since two registers' clocks may disagree.
import ./entry { LineId }
import ./money { Usd }
import ./transactions { Transaction, kept }

// `parent` is the position of the part that this one resumes.
data Part { transaction: Transaction, parent: Size?, is_resumed: Bool }

// Every transaction of one basket. It's a tree, since a suspended basket can be resumed twice.
pub type History { parts: List<Part> }

// Puts each transaction in exactly one history.
pub fn link(take all: List<Transaction>) -> List<History> {
  claim result.sum(history => history.kept()) == (old all).sum(each => kept(each))

  resumable =
    Set.of(all.filter_map(each => if each.ending.is_resumable() { each.id } else { none }))
  var resumed_by = Map<LineId, List<Size>>(), firsts = List<Size>(), others = List<Size>()
  for at, transaction in all {
    invariant every done in 0..at { firsts.has(done) or others.has(done) }

    if transaction.start is :resumes(id) and resumable.has(id) {
      resumed_by.get_or_insert(id, []).push(at)
      others.push(at)
    } else {
      firsts.push(at)
    }
  }

  var unlinked = List<Transaction?>()
  for transaction in take all { unlinked.push(transaction) }
  prove money_left(unlinked) == (old all).sum(each => kept(each))
  prove every at in 0..unlinked.size { (firsts + others).has(at) }

  // The others have all been taken by their turn, unless damaged journals resume in a circle.
  var histories = List<History>()
  turns = firsts + others
  for turn, at in turns {
    invariant unlinked.size == (old all).size
    invariant histories.sum(history => history.kept()) + money_left(unlinked)
      == (old all).sum(each => kept(each))
    invariant every done in 0..turn { unlinked.get(turns[done]) is some(slot) and slot is none }

    if unlinked[at].take() is some(first) { histories.push(grow(first, resumed_by, edit unlinked)) }
  }

  prove every slot in unlinked { slot is none }
  histories
}

fn grow(
  take first: Transaction,
  resumed_by: Map<LineId, List<Size>>,
  edit unlinked: List<Transaction?>,
) -> History {
  claim result.kept() + money_left(unlinked) == kept(old first) + money_left(old unlinked)
  claim unlinked.size == old unlinked.size
  claim every at in 0..unlinked.size { unlinked[at] is none or unlinked[at] == (old unlinked)[at] }

  var parts: List<Part> = [Part { transaction: first, parent: none, is_resumed: false }]
  var parent = 0
  while parent < parts.size {
    if resumed_by.get(parts[parent].transaction.id) is some(positions) {
      for at in positions {
        transaction = unlinked[at].take() else continue
        parts[parent].is_resumed = true
        parts.push(Part { transaction, parent, is_resumed: false })
      }
    }

    parent += 1
  }

  History { parts }
}

pub fn History.transaction(self, at: Size) -> read Transaction { @parts[at].transaction }

// The positions of the transactions that nothing resumes.
pub fn History.ends(self) -> List<Size> {
  var ends = List<Size>()
  for at, part in @parts {
    if not part.is_resumed { ends.push(at) }
  }

  ends
}

// The positions of the transactions from the basket's first to this one.
pub fn History.path_to(self, end: Size) -> List<Size> {
  var path: List<Size> = [end], at = end
  while @parts[at].parent is some(parent) {
    path.push(parent)
    at = parent
  }

  path.reverse()
  path
}

pub fn History.money_kept(self) -> Usd {
  claim result == @kept()

  @parts.sum(part => part.transaction.money_kept())
}

pub spec fn History.kept(self) -> Usd { @parts.sum(part => kept(part.transaction)) }

spec fn money_left(unlinked: [Transaction?]) -> Usd {
  unlinked.sum(slot => if slot is some(each) { kept(each) } else { 0 })
}
