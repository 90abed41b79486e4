// How much memory a trace needs, whatever the size of the session's heap. A figure is none if it's
// above the largest heap.
part proofs/demand

import ./first_fit { Fates, is_reach, no_fates, refuses_nothing, run }
import ./heap { Heap, Recall, refusals_are_real }
import ./history { Act, picked }
import ./holes { Holes }
import ./layout { Amount, RequestId }
import ./placer { Placer }
import ./trace { Event, LabelId, Selection, Step, Trace, steps_per_read }

pub const largest_heap = 1 << 56

// The smallest heap that refuses nothing, with a label apart as `replay` keeps it, or with none.
pub fn heap_needed(trace: Trace, apart: LabelId?) -> Size? {
  claim is_needed(trace, apart, result)

  label = apart else {
    whole = area_needed(trace, :all)
    proof is_the_whole_heap(trace, whole)
    return whole
  }

  (separate, main) = (area_needed(trace, :only(label)), area_needed(trace, :without(label)))
  proof areas_add_up(trace, label, separate, main)
  Size.of(try separate + try main)
}

// First fit only goes higher when it must, so until something is refused, blocks land in the same
// places whatever the area's size. One run in the largest heap finds how much of it they need.
fn area_needed(trace: Trace, selection: Selection) -> Size? {
  claim is_area_needed(trace, selection, result)

  var notes = Placer.forgetful<Int>(largest_heap, trace), tree = Holes.new<Int>(largest_heap)
  notes.run(edit tree, trace, 0, selection, proof_only(no_fates()))

  spec fates = run(picked(trace.steps(), selection), largest_heap)
  proof lists_refusals(notes.refusals, fates)
  needed = if notes.refusals.is_empty() { some(notes.reach) } else { none }
  proof reach_is_needed(trace, selection, needed)
  needed
}

// The most bytes that were asked for and not yet freed after any step.
pub fn fullest(trace: Trace) -> Size? {
  spec steps = trace.steps()
  claim if result is some(most) {
    is_most(steps, steps.size, most)
  } else {
    any step in 0..steps.size + 1 { wanted_by(steps[..step]) > largest_heap }
  }

  var events = [Event { request: 0, is_free: false }; steps_per_read], wanted = 0, most: Size = 0
  var done: Step = 0
  while done < trace.last_step() {
    invariant done <= steps.size
      and wanted == wanted_by(steps[..done])
      and is_most(steps, done, most)

    last = Step(min(Int(done) + steps_per_read, trace.last_step()))
    count = trace.read_events(done, last, :all, edit events)
    prove picked(steps[done..last], :all) == steps[done..last]
    for index, event in events[..count] {
      invariant wanted == wanted_by(steps[..done + index]) and is_most(steps, done + index, most)

      size = trace.size_of(event.request)
      wanted += if event.is_free { -size } else { size }
      prove wanted == wanted_by(steps[..done + index + 1])
      most = try Size.of(max(most, wanted))
    }

    done = last
  }

  most
}

// The rest is for the claims, and is never compiled.

// The bytes that these steps ask for and don't free, whether or not a heap would grant them.
spec fn wanted_by(acts: [Act]) -> Int {
  acts.sum(act => if act.is_free { -act.size } else { act.size })
}

// That many bytes are wanted at some point in the first `count` steps, and never more.
spec fn is_most(steps: [Act], count: Int, most: Int) -> Bool {
  count <= steps.size
    and (every step in 0..count + 1 { wanted_by(steps[..step]) <= most })
    and any step in 0..count + 1 { wanted_by(steps[..step]) == most }
}

// A heap of this size or more refuses nothing, and any smaller one refuses something.
pub spec fn is_needed(trace: Trace, apart: LabelId?, needed: Size?) -> Bool {
  opaque
  every heap: Heap {
    if is_arranged(heap, trace, apart) {
      heap.noted_refusals().is_empty() == is_within(needed, heap.size)
    }
  }
}

// The heap has run the trace as a session does, or as `replay` does when it's given no size.
spec fn is_arranged(heap: Heap, trace: Trace, apart: LabelId?) -> Bool {
  heap.follows(trace)
    and heap.apart?.label == apart
    and if heap.apart is some(area) {
      is_reach(run(picked(trace.steps(), :only(area.label)), heap.size), area.size)
    }
}

spec fn is_within(needed: Size?, size: Int) -> Bool { needed is some(bytes) and bytes <= size }

spec fn is_area_needed(trace: Trace, selection: Selection, needed: Size?) -> Bool {
  every area: Size {
    refuses_nothing(run(picked(trace.steps(), selection), area)) == is_within(needed, area)
  }
}

// If I type the heap that a label's row needs, its replay refuses nothing. With less, it does.
pub proof fn replays_bear_it_out(trace: Trace, label: LabelId, size: Amount, recall: Recall) {
  claim if heap_needed(trace, label) returns needed
      and Heap.replay(trace, size, label, none, recall) returns heap {
    heap.noted_refusals().is_empty() == is_within(needed, size)
  }
}
