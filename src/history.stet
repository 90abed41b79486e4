// A trace as the claims see it: a plain list of its steps. Nothing here is compiled.
import ./trace { Selection }

// One step, with all that's known of its request.
pub spec data Act { request: Int, is_free: Bool, size: Int, label: Int }

pub spec fn is_asked(acts: [Act], id: Int) -> Bool {
  acts.any(act => act.request == id and not act.is_free)
}

pub spec fn is_freed(acts: [Act], id: Int) -> Bool {
  acts.any(act => act.request == id and act.is_free)
}

// A request is newer than all before it. It's freed at most once, and only after it's made.
pub spec fn may_follow(acts: [Act], next: Act) -> Bool {
  1 <= next.size <= 1 << 56
    and 0 <= next.request <= u32.max_value()
    and if next.is_free {
      acts.has(Act { ..next, is_free: false }) and not is_freed(acts, next.request)
    } else {
      every act in acts { act.request < next.request }
    }
}

pub spec fn is_valid(acts: [Act]) -> Bool {
  opaque
  every i, act in acts { may_follow(acts[..i], act) }
}

pub spec fn picks(selection: Selection, label: Int) -> Bool {
  match selection {
    :all => true
    :only(chosen) => label == chosen
    :without(left_out) => label != left_out
  }
}

pub spec fn picked(acts: [Act], selection: Selection) -> [Act] {
  acts.filter(act => picks(selection, act.label))
}

pub proof fn picks_in_parts(acts: [Act], selection: Selection, from: Int, to: Int) {
  require 0 <= from <= to <= acts.size
  claim picked(acts[..to], selection)
    == picked(acts[..from], selection) + picked(acts[from..to], selection)
  claim picked(acts[..to], selection).is_prefix_of(picked(acts, selection))
}

pub proof fn grows_valid(acts: [Act], next: Act) {
  claim is_valid(acts + [next]) == (is_valid(acts) and may_follow(acts, next))
}

// The steps of some labels are a history by themselves.
pub proof fn picks_valid(acts: [Act], selection: Selection) {
  require is_valid(acts)
  decreases acts.size
  claim is_valid(picked(acts, selection))

  if acts.size > 0 {
    (earlier, last) = (acts[..acts.size - 1], acts[acts.size - 1])
    picks_valid(earlier, selection)
    if picks(selection, last.label) { prove may_follow(picked(earlier, selection), last) }
  }
}

pub proof fn begins_valid(acts: [Act], count: Int) {
  require is_valid(acts), 0 <= count <= acts.size
  claim is_valid(acts[..count]) and (count == acts.size or may_follow(acts[..count], acts[count]))
}

// Where in all the steps the picked one with this index is.
pub spec fn index_of(acts: [Act], selection: Selection, index: Int) -> Int {
  opaque

  require 0 <= index < picked(acts, selection).size
  decreases acts.size
  claim 0 <= result < acts.size and acts[result] == picked(acts, selection)[index]
  claim picked(acts[..result], selection) == picked(acts, selection)[..index]

  earlier = acts[..acts.size - 1]
  prove acts == earlier + [acts[acts.size - 1]]
  if index < picked(earlier, selection).size {
    index_of(earlier, selection, index)
  } else {
    earlier.size
  }
}
