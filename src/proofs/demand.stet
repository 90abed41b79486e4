// Why one run of each area finds the heap that's needed. Nothing here is compiled.
part of demand

proof fn lists_refusals(refusals: [RequestId], fates: Fates) {
  require placer.has_refusals(refusals, no_fates().union(fates), true)
  claim refusals.is_empty() == refuses_nothing(fates)
}

proof fn reach_is_needed(trace: Trace, selection: Selection, needed: Size?) {
  spec acts = picked(trace.steps(), selection)

  require refuses_nothing(run(acts, largest_heap)) == (needed is not none)
  require if needed is some(reach) { is_reach(run(acts, largest_heap), reach) }

  claim is_area_needed(trace, selection, needed)

  trace.is_history()
  history.picks_valid(trace.steps(), selection)
  prove every area: Size { refuses_nothing(run(acts, area)) == is_within(needed, area) } by {
    first_fit.is_enough(acts, largest_heap, area, acts.size)
  }
}

proof fn is_the_whole_heap(trace: Trace, needed: Size?) {
  require is_area_needed(trace, :all, needed)
  claim is_needed(trace, none, needed)

  prove every heap: Heap {
    if is_arranged(heap, trace, none) {
      heap.noted_refusals().is_empty() == is_within(needed, heap.size)
    }
  } by {
    refusals_are_real(heap, trace)
  }
}

proof fn areas_add_up(trace: Trace, label: LabelId, separate: Size?, main: Size?) {
  require is_area_needed(trace, :only(label), separate),
    is_area_needed(trace, :without(label), main)

  spec needed = if separate is some(top) and main is some(rest) {
    Size.of(top + rest)
  } else {
    none
  }

  claim is_needed(trace, label, needed)

  prove every heap: Heap {
    if is_arranged(heap, trace, label) {
      heap.noted_refusals().is_empty() == is_within(needed, heap.size)
    }
  } by {
    refusals_are_real(heap, trace)
    if separate is some(top) and top <= heap.size {
      gets_what_it_needs(trace, label, top, heap.size, heap.area_size(:separate))
    }
  }
}

// In a heap that has room for it, the area that a label is given is just the one that it needs.
proof fn gets_what_it_needs(
  trace: Trace,
  label: LabelId,
  needed: Size,
  heap_size: Size,
  reach: Size,
) {
  spec acts = picked(trace.steps(), :only(label))

  require is_area_needed(trace, :only(label), needed), needed <= heap_size, reach <= heap_size
  require is_reach(run(acts, heap_size), reach)

  claim reach == needed

  trace.is_history()
  history.picks_valid(trace.steps(), :only(label))
  first_fit.is_enough(acts, heap_size, needed, acts.size)
  first_fit.is_enough(acts, heap_size, reach, acts.size)
}
