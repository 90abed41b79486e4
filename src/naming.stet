// Chooses the names for a `free` line, with ranges where they free no block that isn't in the way.
import bitset { BitSet }
import ./layout { Block, RequestId }
import ./trace { Name, Trace }

// Fewer blocks than this are named one by one.
const shortest_range = 3

// Blockers of one label, with no other live block of that label between the lowest and the highest.
data Run { lowest: RequestId, highest: RequestId, count: Int }

// `live` has every block of the blockers' area. A range stands where the first of its blocks would.
pub fn names(trace: Trace, live: [Block], blockers: [Block]) -> List<Name> {
  proved require are_by_address(blockers)
  claim are_just(trace, result, live, blockers)
  claim are_in_order(trace, result, blockers)

  (runs, run_of) = find_runs(trace, requests_of(live), requests_of(blockers))
  var found = List<Name>(), is_named = List.filled(runs.size, false)
  spec var firsts: [Int] = []  // For each name, the index of its first blocker.
  for done, block in blockers {
    invariant every name in found { is_of_blockers(trace, name, live, blockers) }

    invariant is_named.size == runs.size and every index, run in runs {
      if is_named[index] {
        any name in found {
          every id: Int {
            if run.spans(trace, id) { trace.is_called(id, name) }
          }
        }
      }
    }

    invariant firsts.size == found.size and every i, first in firsts {
      0 <= first < done
        and trace.is_called(blockers[first].request, found[i])
        and (every k in 0..first { not trace.is_called(blockers[k].request, found[i]) })
        and every h in 0..i { firsts[h] < first }
    }

    invariant are_apart(trace, found, blockers)

    // A blocker is only named in its turn, or with the rest of its run.
    invariant every k, other in blockers {
      every index, run in runs {
        if run.spans(trace, other.request)
            and found.any(name => trace.is_called(other.request, name)) {
          if run.count < shortest_range { k < done } else { is_named[index] }
        }
      }
    }

    invariant every other in blockers[..done] {
      found.any(name => trace.is_called(other.request, name))
    }

    index = run_of.get(block.request) else panic("a blocker is live, so it's in a run")
    run = runs[index]
    if run.count < shortest_range {
      found.push(trace.name_from(block.request, block.request))
      spec firsts += [done]
    } else if not is_named[index] {
      found.push(trace.name_from(run.lowest, run.highest))
      is_named[index] = true
      spec firsts += [done]
    }
  }

  found
}

fn requests_of(blocks: [Block]) -> BitSet {
  claim every id: Int { result.has(id) == has_request(blocks, id) }

  var set = BitSet.new()
  for block in blocks { set.add(block.request) }

  set
}

// Also returns the index of each blocker's run.
fn find_runs(trace: Trace, live: BitSet, blockers: BitSet) -> (List<Run>, Map<RequestId, Size>) {
  claim every run in result.0 { run.is_unbroken(trace, live, blockers) }
  claim every id, index in result.1 { index < result.0.size and result.0[index].spans(trace, id) }
  claim are_disjoint(trace, result.0)

  var runs = List<Run>(), run_of = Map<RequestId, Size>()

  // Each label's latest run, unless a block that isn't in the way has ended it.
  var open = List<Size?>.filled(trace.label_count(), none)
  ids = live.list()
  for done, number in ids {
    spec next = if done == 0 { 0 } else { ids[done - 1] + 1 }

    invariant every run in runs {
      run.is_unbroken(trace, live, blockers) and run.highest < next
    }

    invariant every id, index in run_of { index < runs.size and runs[index].spans(trace, id) }
    invariant every label, latest in open {
      if latest is some(index) {
        index < runs.size
          and trace.act(runs[index].lowest, false).label == label
          and (every k in index + 1..runs.size { trace.act(runs[k].lowest, false).label != label })
          and every id in runs[index].highest + 1..next {
            not live.has(id) or trace.act(id, false).label != label
          }
      }
    }

    prove next <= number and every id in next..number { not live.has(id) }
    id = RequestId(number)
    label = trace.label_of(id)
    if not blockers.has(id) {
      open[label] = none
    } else if open[label] is some(index) {
      runs[index] = Run { lowest: runs[index].lowest, highest: id, count: runs[index].count + 1 }
      run_of[id] = index
    } else {
      (open[label], run_of[id]) = (runs.size, runs.size)
      runs.push(Run { lowest: id, highest: id, count: 1 })
    }
  }

  (runs, run_of)
}

// The rest is for the claims, and is never compiled.

// The names cover every blocker, and no other live block.
pub spec fn are_just(trace: Trace, chosen: [Name], live: [Block], blockers: [Block]) -> Bool {
  opaque
  (every block in blockers { chosen.any(name => trace.is_called(block.request, name)) })
    and every name in chosen { is_of_blockers(trace, name, live, blockers) }
}

// No blocker is named twice, and the names go by address, where a range counts as its lowest block.
pub spec fn are_in_order(trace: Trace, chosen: [Name], blockers: [Block]) -> Bool {
  opaque
  are_apart(trace, chosen, blockers) and every j, later in chosen {
    every i in 0..j {
      every high in blockers {
        if trace.is_called(high.request, later) {
          blockers.any(low => trace.is_called(low.request, chosen[i]) and low.start < high.start)
        }
      }
    }
  }
}

spec fn are_apart(trace: Trace, chosen: [Name], blockers: [Block]) -> Bool {
  every j, later in chosen {
    every i in 0..j {
      every block in blockers {
        not (trace.is_called(block.request, chosen[i]) and trace.is_called(block.request, later))
      }
    }
  }
}

// Each block is above those before it, and is another request's.
pub spec fn are_by_address(blocks: [Block]) -> Bool {
  every j, high in blocks {
    every i in 0..j {
      blocks[i].start < high.start and blocks[i].request != high.request
    }
  }
}

spec fn are_disjoint(trace: Trace, runs: [Run]) -> Bool {
  every j, later in runs {
    every i in 0..j {
      runs[i].highest < later.lowest
        or trace.act(runs[i].lowest, false).label != trace.act(later.lowest, false).label
    }
  }
}

// The name begins and ends with a blocker, and every live block that it covers is one.
spec fn is_of_blockers(trace: Trace, name: Name, live: [Block], blockers: [Block]) -> Bool {
  blockers.any(low => blockers.any(high => trace.has_ends(name, low.request, high.request)))
    and every block in live {
      if trace.is_called(block.request, name) { has_request(blockers, block.request) }
    }
}

spec fn has_request(blocks: [Block], id: Int) -> Bool { blocks.any(block => block.request == id) }

spec fn Run.spans(self, trace: Trace, id: Int) -> Bool {
  @lowest <= id <= @highest and trace.act(id, false).label == trace.act(@lowest, false).label
}

spec fn Run.is_unbroken(self, trace: Trace, live: BitSet, blockers: BitSet) -> Bool {
  @lowest <= @highest and blockers.has(@lowest) and blockers.has(@highest) and every id: Int {
    if live.has(id) and @spans(trace, id) { blockers.has(id) }
  }
}
