// Tries every way of giving each lift one pedal or two, so if it finishes, it has the best tie-up
// or there's none.
//
// It doesn't try sets of shafts for the pedals, as there are too many. Once it's settled which
// lifts press a pedal, that pedal may as well move all of the shafts that they have in common.
import bitset { BitSet }
import ./budget { Budget, allocation }
import ./press { Press }
import ./tie_up { Lift, TieUp, without }

pub data Findings { best: TieUp?, is_finished: Bool }

// The lifts all differ, and each moves something. It's quickest if the smallest come first.
pub fn run(lifts: [Lift], available: Size, budget: Budget) -> Findings {
  claim if budget.is_unlimited() { result.is_finished }

  if lifts.size > presses_on(available) { return Findings { best: none, is_finished: true } }

  var search = Search { lifts, available, budget, presses: lifts.map(_ => none) }
  search.go_on([], 0) catch _ { return Findings { best: search.best, is_finished: false } }
  Findings { best: search.best, is_finished: true }
}

// How many ways there are to press one or two of these pedals.
fn presses_on(pedals: Int) -> Int { pedals * (pedals + 1) / 2 }

// A pedal that some lifts press. It's tied to the shafts that they all move, and it can give up
// any but those that are `needed`, because the other foot doesn't move them for one of those
// lifts.
data Pedal { tied: BitSet, needed: BitSet }

type Search {
  lifts: [Lift],
  available: Size,
  budget: Budget,
  presses: List<Press?>,  // none for a lift that's still waiting for its pedals
  best: TieUp? = none,
}

// Tries each press for one more lift, and goes on from there. It fails if the budget is spent.
fn Search.go_on(edit self, pedals: [Pedal], picks_on_two: Int) {
  claim if (old @budget).is_unlimited() { succeeds and @budget.is_unlimited() }

  @budget.spend(@lifts.size + 4 * allocation)
  waiting = List.filled_by(@lifts.size, at => Size(at)).filter(at => @presses[at] is none)
  if @best?.picks_on_two is some(to_beat) {
    if picks_on_two + @fewest_on_two(waiting, pedals) >= to_beat { return }
  }

  if waiting.is_empty() {
    @budget.spend(3 * allocation * @lifts.size)
    @best = TieUp.new(@lifts, pedals.map(pedal => pedal.tied), @presses.filter_map(press => press))
    return
  }

  choice = @hardest_choice(waiting, pedals) else return
  for press in choice.presses {
    invariant if (old @budget).is_unlimited() { @budget.is_unlimited() }

    @budget.spend(@lifts.size)
    if @presses.has(press) { continue }

    @presses[choice.lift] = press
    retied = @retie(pedals, choice.lift, press)
    @go_on(retied, picks_on_two + if press.takes_two() { @lifts[choice.lift].picks } else { 0 })
    @presses[choice.lift] = none
  }
}

// At best, each pedal that could still be a waiting lift's own goes to one of the commonest.
fn Search.fewest_on_two(edit self, waiting: [Size], pedals: [Pedal]) -> Int {
  @budget.spend(waiting.size * (pedals.size + allocation))
  could_be_own = pedals.count(pedal => waiting.any(at => {
    pedal.tied.has_all(@lifts[at].shafts) and @lifts[at].shafts.has_all(pedal.needed)
  }))

  left_over = max(waiting.size - could_be_own - (@available - pedals.size), 0)
  waiting.map(at => @lifts[at].picks).sorted().first_items(left_over).sum()
}

// The presses that a lift could take, with those that bring in the fewest new pedals first.
data Choice { lift: Size, presses: List<Press> }

// Chooses a lift that needs a new pedal if any does, and has the fewest presses to try. Returns
// none at a dead end.
fn Search.hardest_choice(edit self, waiting: [Size], pedals: [Pedal]) -> Choice? {
  var choices = List<Choice>(), on_new_pedals_alone = 0
  for lift in waiting {
    presses = presses_for(@lifts[lift].shafts, pedals, @available, edit @budget)
    if presses.all(press => press.low >= pedals.size) { on_new_pedals_alone += 1 }
    if presses.is_empty() or on_new_pedals_alone > presses_on(@available - pedals.size) {
      return none
    }

    choices.push(Choice { lift, presses })
  }

  choices.min_by(choice => (choice.presses[0].high < pedals.size, choice.presses.size))
}

fn presses_for(
  shafts: BitSet,
  pedals: [Pedal],
  available: Size,
  edit budget: Budget,
) -> List<Press> {
  budget.spend(pedals.size + 2 * allocation)
  var usable = List<Size>(), presses = List<Press>()
  for number, pedal in pedals {
    if not (shafts.has_all(pedal.needed) and shafts.has_any(pedal.tied)) { continue }

    budget.spend(usable.size + 2 * allocation)
    rest = without(shafts, pedal.tied)
    if rest.is_empty() { presses.insert(0, Press.one(number)) }
    for other in usable {
      if pedals[other].tied.has_all(rest) { presses.push(Press.of(other, number)) }
    }

    usable.push(number)
  }

  // The pedals that aren't in use yet are all alike, so only the next is tried.
  next = pedals.size
  if next < available {
    presses.push(Press.one(next))
    for other in usable { presses.push(Press.of(other, next)) }
  }

  if next + 1 < available and shafts.count() > 1 { presses.push(Press.of(next, next + 1)) }
  presses
}

// The pedals as they have to be, now that this lift takes this press.
fn Search.retie(edit self, before: [Pedal], lift: Size, latest: Press) -> List<Pedal> {
  @budget.spend(2 * allocation * before.size + @lifts.size)
  var pedals = copy before
  pedals.grow_to(latest.high + 1, Pedal { tied: @lifts[lift].shafts, needed: BitSet.new() })
  for number in [latest.low, latest.high] { pedals[number].tied.retain_all(@lifts[lift].shafts) }

  for at, taken in @presses {
    press = taken else continue
    if not (latest.has(press.low) or latest.has(press.high)) { continue }

    @budget.spend(3 * allocation)
    shafts = @lifts[at].shafts
    if press.takes_two() {
      pedals[press.low].needed.add_all(without(shafts, pedals[press.high].tied))
      pedals[press.high].needed.add_all(without(shafts, pedals[press.low].tied))
    } else {
      pedals[press.low].needed.add_all(shafts)
    }
  }

  pedals
}
