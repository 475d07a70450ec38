// Works out how to set a loom up for a drawing. A pedal raises or lowers the shafts that it's tied
// to, and the ends of the shafts that are then up pass over the pick.
import ./grid { Grid, Thread }
import ./press { Press }
import ./shed { Shed }

// Whether one pedal is tied to each of the shafts.
pub type Ties = List<Bool>

pub data Setup {
  shed: Shed,
  shafts: Size,
  threading: List<Size>,  // the shaft of each end
  tie_up: List<Ties>,     // the shafts of each pedal
  pedaling: List<Press>,  // the pedals of each pick
}

pub fn Setup.pedals(self) -> Size { @tie_up.size }

// Where every pick takes one pedal, this is all of the pedaling.
pub fn Setup.low_pedals(self) -> List<Size> { @pedaling.map(press => press.low) }

pub fn Setup.picks_on_two(self) -> Size { @pedaling.count(press => press.takes_two()) }

// Every number in the setup is one of its own shafts or pedals.
spec fn Setup.is_in_range(self) -> Bool {
  (every ties in @tie_up { ties.size == @shafts })
    and (every shaft in @threading { shaft < @shafts })
    and (every press in @pedaling { press.high < @tie_up.size })
}

// What the loom does: a shaft moves if it's tied to either of the pedals that are pressed.
spec fn Setup.is_up(self, shaft: Size, press: Press) -> Bool {
  is_pulled = @tie_up[press.low][shaft] or @tie_up[press.high][shaft]
  if @shed is :rising { is_pulled } else { not is_pulled }
}

// An end is up for a pick just where the drawing has it on top.
pub spec fn Setup.weaves(self, grid: Grid) -> Bool {
  @is_in_range()
    and @threading.size == grid.ends()
    and @pedaling.size == grid.picks
    and every end in 0..grid.ends() {
      every pick in 0..grid.picks {
        @is_up(@threading[end], @pedaling[pick]) == grid.is_over(end, pick)
      }
    }
}

// No pedal is idle, and no two are tied alike.
pub spec fn Setup.wastes_no_pedal(self) -> Bool {
  (every pedal in 0..@tie_up.size {
    any press in @pedaling { press.low == pedal or press.high == pedal }
  })
    and every a in 0..@tie_up.size {
      every b in 0..a { @tie_up[a] != @tie_up[b] }
    }
}

pub spec fn Setup.is_for_one_foot(self) -> Bool {
  every press in @pedaling { press.low == press.high }
}

// The setup for one foot.
pub fn Setup.new(grid: Grid, shed: Shed) -> Setup {
  claim result.shed == shed

  // **Exact,** with one pedal for each combination of shafts, and none that's idle.
  claim result.weaves(grid) and result.is_for_one_foot() and result.wastes_no_pedal()

  // **One shaft for each distinct column.**
  claim every a in 0..grid.ends() {
    every b in 0..grid.ends() {
      (result.threading[a] == result.threading[b]) == (grid.columns[a] == grid.columns[b])
    }
  }

  // **No shaft is idle.**
  claim every shaft in 0..result.shafts { result.threading.has(shaft) }

  ends = group(grid.columns)
  picks = group(grid.rows())
  Setup {
    shed,
    shafts: ends.leaders.size,
    threading: ends.group_of,
    tie_up: picks.leaders.map(pick => ends.leaders.map(end => shed.moves(grid.is_over(end, pick)))),
    pedaling: picks.group_of.map(pedal => Press.one(pedal)),
  }
}

// Two pedals that are pressed together. They're the same if one is enough.
pub data PedalPair { first: Ties, second: Ties }

// Turns a setup for one foot into one for two, in which a pair takes the place of each old pedal.
// The new pedals are numbered in the order that they first appear in `pairs`.
pub fn Setup.retied(self, pairs: [PedalPair]) -> Setup {
  proved require @is_in_range() and @is_for_one_foot() and @wastes_no_pedal()

  // The searches aren't proved, so this is where their answer is checked.
  require pairs.size == @pedals()
  require every pair in pairs { pair.first.size == @shafts and pair.second.size == @shafts }
  require every pedal, lift in @tie_up {
    every shaft, moves in lift {
      moves == (pairs[pedal].first[shaft] or pairs[pedal].second[shaft])
    }
  }

  claim result.shed == @shed and result.shafts == @shafts and result.threading == @threading
  claim every grid: Grid {
    if @weaves(grid) { result.weaves(grid) }
  }

  claim result.wastes_no_pedal()

  var pedals = Set<Ties>()
  for at, pair in pairs {
    invariant every ties: Ties {
      pedals.has(ties) == any earlier in 0..at {
        pairs[earlier].first == ties or pairs[earlier].second == ties
      }
    }

    pedals.add(pair.first)
    pedals.add(pair.second)
  }

  presses =
    pairs.map(pair => Press.of(number_of(pair.first, pedals), number_of(pair.second, pedals)))
  Setup { ..self, tie_up: pedals.into_list(), pedaling: @pedaling.map(press => presses[press.low]) }
}

fn number_of(pedal: Ties, pedals: Set<Ties>) -> Size {
  pedals.position(pedal) else panic("a pedal wasn't numbered")
}

// The shafts, or the pedals, that are left over once the loom's own have gone to those with the
// most threads. `parts` has the shaft of each end, or the pedal of each pick.
pub fn surplus(parts: [Size], available: Size) -> Set<Size> {
  claim every needed: Size {
    if uses_all_of(parts, needed) { result.size == max(needed - available, 0) }
  }

  claim are_least_used(result, parts)

  var threads = Map<Size, Int>()
  for at, part in parts {
    invariant every key: Size { threads.has(key) == parts[..at].has(key) }
    invariant every key, count in threads { count == parts[..at].count(each => each == key) }

    threads.increment(part)
  }

  busiest_first = threads.entry_list().sorted_by(entry => -entry.value)
  left_over = busiest_first.last_items(max(threads.size - available, 0)).map(entry => entry.key)
  prove every needed: Size {
    if uses_all_of(parts, needed) { threads.size == needed }
  } by {
    if uses_all_of(parts, needed) { one_of_each(threads.keys(), needed) }
  }

  prove busiest_first.all_distinct(entry => entry.key)
  prove left_over.all_distinct(key => key)
  prove every entry in busiest_first { threads.get(entry.key) == some(entry.value) }
  prove every part in parts {
    any entry in busiest_first { entry.key == part }
  }

  spec kept = threads.size - left_over.size
  prove every at in 0..left_over.size { left_over[at] == busiest_first[kept + at].key }
  prove every a in 0..kept {
    every b in kept..threads.size { busiest_first[b].value <= busiest_first[a].value }
  }

  prove every part in parts {
    left_over.has(part) or any at in 0..kept { busiest_first[at].key == part }
  }

  Set.of(left_over)
}

pub spec fn are_least_used(blamed: Set<Size>, parts: [Size]) -> Bool {
  (every part in blamed { parts.has(part) }) and every lacking in blamed {
    every part in parts {
      blamed.has(part) or parts.count(each => each == lacking) <= parts.count(each => each == part)
    }
  }
}

// Whether the numbers in `parts` are just those below `count`.
pub spec fn uses_all_of(parts: [Size], count: Size) -> Bool {
  (every part in parts { part < count }) and (every part in 0..count { parts.has(part) })
}

proof fn one_of_each(parts: [Size], count: Size) {
  require uses_all_of(parts, count), parts.all_distinct(part => part)
  claim parts.size == count

  pigeonhole_in_range(parts, part => part, 0, count)
  pigeonhole(range_list(0, count), part => part, parts.map(part => Int(part)))
}

// Groups are numbered in the order that they first appear. A group's leader is its first thread.
data Groups { group_of: List<Size>, leaders: List<Size> }

// Puts equal threads in one group.
fn group(threads: [Thread]) -> Groups {
  claim result.group_of.size == threads.size
  claim is_grouped(threads, result.group_of, result.leaders)

  var group_of = List<Size>(), leaders = List<Size>(), numbers = Map<Thread, Size>()
  for at, thread in threads {
    invariant group_of.size == at and is_grouped(threads, group_of, leaders)
    invariant every i in 0..at { numbers.get(threads[i]) == some(group_of[i]) }
    invariant every seen, number in numbers {
      number < leaders.size and threads[leaders[number]] == seen
    }

    if numbers.get(thread) is some(number) {
      group_of.push(number)
    } else {
      numbers[thread] = leaders.size
      group_of.push(leaders.size)
      leaders.push(at)
    }
  }

  Groups { group_of, leaders }
}

spec fn is_grouped(threads: [Thread], group_of: [Size], leaders: [Size]) -> Bool {
  group_of.size <= threads.size
    and (every number, leader in leaders { leader < group_of.size and group_of[leader] == number })
    and (every at, number in group_of {
      number < leaders.size and threads[leaders[number]] == threads[at]
    })
    and (every a in 0..group_of.size {
      every b in 0..group_of.size {
        if threads[a] == threads[b] { group_of[a] == group_of[b] }
      }
    })
}
