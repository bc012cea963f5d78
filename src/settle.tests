// Draws baskets that are resumed over and over, and compares their sales with a plain version of
// the rules.
import random
import ./helpers { books_of, journal }

// Each transaction has a register to itself, and is R0#1, R1#1 and so on. The basket costs 5.00.
data Visit { resumes: Int?, paid: Int?, ending: Text, is_post_voided: Bool }

fn positions(visits: [Visit]) -> List<Int> { List.filled_by(visits.size, at => at) }

fn Visit.is_canceled(self) -> Bool { @ending == "CANCEL" or @is_post_voided }

fn draw_visits(seed: u64) -> List<Visit> {
  endings: List<Text> = ["RESTART", "RESTART", "RESTART", "SUSPEND", "CANCEL", "END"]
  var rng = random.new(seed), visits = List<Visit>()
  for at in 0..2 + rng.below(5) {
    resumable = positions(visits).filter(each => visits[each].ending is "RESTART" | "SUSPEND")
    visits.push(Visit {
      resumes: rng.choice(resumable),
      paid: if rng.below(if at == 0 { 2 } else { 5 }) == 0 {
        5 * min(rng.below(4), 1)
      } else {
        none
      },
      ending: endings[rng.below(if at == 0 { 4 } else { 6 })],
      is_post_voided: at > 0 and rng.below(5) == 0,
    })
  }

  visits
}

fn journals_of(visits: [Visit]) -> Text {
  var text = ""
  for at, visit in visits {
    var events = if visit.resumes is some(earlier) {
      "RESUME R{earlier}#1"
    } else {
      "BEGIN; SCAN A 5.00"
    }

    if visit.paid is some(dollars) { events += "; PAY card {dollars}.00" }
    events += "; {visit.ending}"
    if visit.is_post_voided { events += "; POSTVOID R{at}#1" }
    text.add(journal("R{at}", events, hour: at))
  }

  text
}

// This transaction and all that it leads back to, latest first.
fn trail(visits: [Visit], at: Int) -> List<Int> {
  [at] + if visits[at].resumes is some(earlier) { trail(visits, earlier) } else { [] }
}

fn could_be_the_sale(visits: [Visit], at: Int) -> Bool {
  visit = visits[at]
  back = trail(visits, at)
  if visit.ending is "SUSPEND" | "CANCEL" or visits.any(each => each.resumes == at) { return false }
  if back.any(each => visits[each].is_post_voided) { return false }
  if back.sum(each => visits[each].paid else 0) != 5 { return false }
  if visit.ending == "END" or visit.paid is not none { return true }

  last_payment = back.first_where(each => visits[each].paid is not none) else return false
  not positions(visits)
    .any(other => visits[other].is_canceled() and trail(visits, other).has(last_payment))
}

test "a basket's sale is the one that the plain rules give, if any" (seed: u64) {
  var rng = random.new(seed)
  for _ in 0..20 {
    visits = draw_visits(u64(rng.below(1 << 40)))
    expected = positions(visits)
      .filter(at => could_be_the_sale(visits, at))
      .sorted_by(
        at => (visits[at].ending != "END", visits[at].ending != "END" and visits[at].paid is none)
      )
    expect books_of(journals_of(visits)).sales.map(sold => sold.receipt.id.register)
      == expected.first_items(1).map(at => "R{at}")
  }
}

test "one more restart beside a canceled transaction never changes what was sold" (seed: u64) {
  var rng = random.new(seed)
  for _ in 0..20 {
    visits = draw_visits(u64(rng.below(1 << 40)))
    text = journals_of(visits)
    for visit in visits.filter(each => each.is_canceled()) {
      earlier = visit.resumes else continue
      again = journal("R9", "RESUME R{earlier}#1; RESTART", hour: rng.below(9))
      expect books_of(text + again).sales.map(sold => sold.receipt)
        == books_of(text).sales.map(sold => sold.receipt)
    }
  }
}
