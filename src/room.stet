// Makes room for a discount that doesn't fit, by splitting earlier ones unevenly among their items.
part of discounts

// How much more room is still needed.
type Shortfall = Usd where it > 0

// Moves some or all of the share at `share_at` from one item to another.
data Move { from: Size, share_at: Size, to: Size, amount: Usd }

// Moves earlier discounts onto their other items, until `amount` is left to pay on the marked ones
// or nothing more can be moved.
fn make_room(
  edit items: List<PricedItem>,
  amount: Usd,
  is_wanted: [Bool],
  earners: [List<Size>],
  discounts: ProofOnly<List<Discount>>,
) {
  proved require are_earners(earners, items.map(priced => priced.item), discounts)
  proved require are_shares_of(items, discounts)
  claim are_shares_of(items, discounts) and is_same_in_all(items, old items)

  loop {
    shortfall = amount - Usd.units(cents_left(items, is_wanted).sum())
    if shortfall <= 0 { return }
    move = next_move(items, earners, is_wanted, shortfall) else return
    move_share(edit items, move, discounts)
  }
}

// Returns the next move toward leaving `shortfall` more to pay on the items that `is_wanted` marks,
// or none if no split of the earlier discounts would leave more. `earners` has each one's items.
//
// A share can only go to an item with something left to pay, which may take moving one of that
// item's shares first, and so on. This finds the shortest such chain, and returns its far end.
fn next_move(
  items: [PricedItem],
  earners: [List<Size>],
  is_wanted: [Bool],
  shortfall: Shortfall,
) -> Move? {
  claim if result is some(move) { is_allowed(move, items, earners) }

  // Each item that's been reached, and how much room it would help to make on it.
  var queue = Deque<(Size, Shortfall)>()
  var is_reached = copy is_wanted, is_tried = List.filled(earners.size, false)
  for at in 0..items.size {
    if is_wanted[at] { queue.push_back((at, shortfall)) }
  }

  while queue.pop_front() is some((from, needed)) {
    for share_at, share in items[from].shares {
      if replace(edit is_tried[share.turn], true) { continue }
      amount = min(needed, share.amount)
      for to in earners[share.turn] {
        if replace(edit is_reached[to], true) { continue }
        if items[to].net > 0 {
          return Move { from, share_at, to, amount: min(amount, items[to].net) }
        }

        queue.push_back((to, amount))
      }
    }
  }

  none
}

fn move_share(edit items: List<PricedItem>, move: Move, discounts: ProofOnly<List<Discount>>) {
  proved require are_shares_of(items, discounts) and move.from < items.size and move.to < items.size
  proved require items[move.from].shares.get(move.share_at) is some(share)
    and 0 < move.amount <= min(share.amount, items[move.to].net)
    and covers(discounts[share.turn], items[move.to].item)
  claim are_shares_of(items, discounts) and is_same_in_all(items, old items)

  share = items[move.from].give_up(move.share_at, move.amount)
  prove every kind: DiscountKind, code: Text {
    carried(items, kind, code) == carried(old items, kind, code) - amount_as(share, kind, code)
  }

  items[move.to].take_on(share)
}

// Adds to the item's share of the same discount, if it has one.
fn PricedItem.take_on(edit self, take share: Share) {
  proved require 0 < share.amount <= @net

  if @shares.find_where(each => each.turn == share.turn) is some(at) {
    @net -= share.amount
    @shares[at].amount += share.amount
  } else {
    @take_off(share)
  }
}

// Returns that much of the share at `at`, which the item no longer has.
fn PricedItem.give_up(edit self, at: Size, amount: Usd) -> Share {
  proved require at < @shares.size and 0 < amount <= @shares[at].amount

  part = Share { ..@shares[at], amount }
  @net += amount
  @shares[at].amount -= amount
  if @shares[at].amount == 0 { _ = @shares.remove(at) }
  part
}

// A share stays among the items that earned it, and takes none of them below zero.
spec fn is_allowed(move: Move, items: [PricedItem], earners: [List<Size>]) -> Bool {
  items.get(move.from) is some(from)
    and items.get(move.to) is some(to)
    and from.shares.get(move.share_at) is some(share)
    and earners.get(share.turn) is some(positions)
    and positions.has(move.to)
    and 0 < move.amount <= min(share.amount, to.net)
}

// The items are the same, and so are the total and what each discount takes off it.
spec fn is_same_in_all(after: [PricedItem], before: [PricedItem]) -> Bool {
  after.map(priced => priced.item) == before.map(priced => priced.item)
    and after.sum(priced => priced.net) == before.sum(priced => priced.net)
    and every kind: DiscountKind, code: Text {
      carried(after, kind, code) == carried(before, kind, code)
    }
}
