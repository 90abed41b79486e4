// Chooses the names for a `free` line, with ranges where they free no block that isn't in the way.
import bitset { BitSet }
import ./layout { Block, RequestId }
import ./trace { Name, Trace }

// Fewer blocks than this are named one by one.
const shortest_range = 3

// Blockers of one label, with no other live block of that label between the lowest and the highest.
data Run { lowest: RequestId, highest: RequestId, count: Int }

// `live` has every block of the blockers' area. A range stands where the first of its blocks would.
pub fn names(trace: Trace, live: [Block], blockers: [Block]) -> List<Name> {
  (runs, run_of) = find_runs(trace, requests_of(live), requests_of(blockers))
  var found = List<Name>(), is_named = List.filled(runs.size, false)
  for block in blockers {
    index = run_of.get(block.request) else panic("a blocker is live, so it's in a run")
    (run, label) = (runs[index], trace.label_name(trace.label_of(block.request)))
    if run.count < shortest_range {
      found.push(Name { label, numbers: :one(trace.number_of(block.request)) })
    } else if not is_named[index] {
      (first, last) = (trace.number_of(run.lowest), trace.number_of(run.highest))
      found.push(Name { label, numbers: :range(first, last) })
      is_named[index] = true
    }
  }

  found
}

fn requests_of(blocks: [Block]) -> BitSet {
  var set = BitSet.new()
  for block in blocks { set.add(block.request) }
  set
}

// Also returns the index of each blocker's run.
fn find_runs(trace: Trace, live: BitSet, blockers: BitSet) -> (List<Run>, Map<RequestId, Size>) {
  var runs = List<Run>(), run_of = Map<RequestId, Size>()

  // Each label's latest run, unless a block that isn't in the way has ended it.
  var open = List<Size?>.filled(trace.label_count(), none)
  for number in live.list() {
    id = RequestId(number)
    label = trace.label_of(id)
    if not blockers.has(id) {
      open[label] = none
    } else if open[label] is some(index) {
      runs[index] = Run { lowest: runs[index].lowest, highest: id, count: runs[index].count + 1 }
      run_of[id] = index
    } else {
      (open[label], run_of[id]) = (runs.size, runs.size)
      runs.push(Run { lowest: id, highest: id, count: 1 })
    }
  }

  (runs, run_of)
}
