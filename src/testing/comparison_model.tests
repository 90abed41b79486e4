// A slow model of the whole answer to `compare`. It runs first fit on a plain list of blocks, and
// finds the heap that's needed by trying every size.
import ./acts { Act, label_in }
import ./wording { bytes_text, plural }

data Placed { name: Text, start: Int, size: Int }

// `blamed` has the blocks that were live at the last refusal.
type Area {
  size: Int,
  blocks: List<Placed> = [],
  reach: Int = 0,
  refusals: Int = 0,
  blamed: List<Placed>? = none,
}

// Has the start and size of the gap before each block, and of the one after the last.
fn Area.gaps(self) -> List<(Int, Int)> {
  starts = [0] + @blocks.map(block => block.start + block.size)
  List.filled_by(starts.size, i => (starts[i], (@blocks.get(i)?.start else @size) - starts[i]))
}

fn Area.after(acts: [Act], area_size: Int) -> Area {
  var area = Area { size: area_size }
  for act in acts {
    size = act.size else {
      area.blocks.retain(block => block.name != act.name)
      continue
    }

    gaps = area.gaps()
    if gaps.find_where(gap => gap.1 >= size) is some(at) {
      area.blocks.insert(at, Placed { name: act.name, start: gaps[at].0, size })
      area.reach = max(area.reach, gaps[at].0 + size)
    } else {
      area.refusals += 1
      area.blamed = area.blocks
    }
  }

  area
}

// Returns the refusals, the widest hole and the area. No act has the label "".
fn plain_replay(acts: [Act], label: Str, heap_size: Int) -> (Int, Int, Int) {
  own = acts.filter(act => act.label() == label)
  area_size = Area.after(own, heap_size).reach
  rest = Area.after(acts.filter(act => act.label() != label), heap_size - area_size)
  widest = rest.gaps().map(gap => gap.1).max() else panic("there's always a last gap")
  (rest.refusals + Area.after(own, area_size).refusals, widest, area_size)
}

data PlainRow { label: Text, refusals: Int, widest: Int, needed: Int, area: Int }

fn PlainRow.of(acts: [Act], label: Str, heap_size: Int) -> PlainRow {
  (refusals, widest, area) = plain_replay(acts, label, heap_size)
  var needed = 1
  while plain_replay(acts, label, needed).0 > 0 { needed += 1 }
  PlainRow { label, refusals, widest, needed, area }
}

fn PlainRow.line(self) -> Text {
  "{"{@refusals}".pad_start(10)}{bytes_text(@widest).pad_start(13)}"
    + "{bytes_text(@needed).pad_start(13)}{bytes_text(@area).pad_start(6)}  "
    + if @label == "" { "(your session)\n" } else { "{@label}\n" }
}

fn plain_fullest(acts: [Act]) -> Int {
  var unfreed = List<Act>(), most = 0
  for act in acts {
    if act.size is none {
      unfreed.retain(asked => asked.name != act.name)
    } else {
      unfreed.push(act)
    }

    most = max(most, unfreed.filter_map(asked => asked.size).sum())
  }

  most
}

pub fn plain_answer(acts: [Act], heap_size: Int) -> Text {
  labels = Set.of(acts.map(act => act.label())).keys()
  area = Area.after(acts, heap_size)
  live = area.blamed else area.blocks
  tried =
    labels.sorted_by(label => -live.count(block => label_in(block.name) == label)).first_items(12)
  own = PlainRow.of(acts, "", heap_size)
  rows = tried
    .map(label => PlainRow.of(acts, label, heap_size))
    .sorted_by(row => (row.refusals, row.needed, labels.find(row.label) else panic("it was used")))
  fullest = plain_fullest(acts)
  expect ([own] + rows).all(row => row.needed >= fullest)

  var text = "Comparing {plural(rows.size, "label")} over {plural(acts.size, "step")}, "
    + "each kept apart in turn in the same {heap_size}B.\n"
    + "  Refusals  Widest hole  Heap needed  Area  Kept apart\n"
    + ([own] + rows).map(row => row.line()).join("")
  if labels.size > 12 {
    text.add(
      "Not tried: {plural(labels.size - 12, "label")}. To try some, name them after compare.\n"
    )
  }

  text.add(
    "At its fullest the trace wants {fullest}B at once, so no smaller heap could grant it all.\n"
  )
  if rows[0].refusals < own.refusals {
    text.add("Keeping {rows[0].label} apart helps most:\n  replay {rows[0].label}\n")
  } else if own.refusals > 0 {
    text.add("None of these has fewer refusals than your session.\n")
  }

  text + "That was only a replay. Your session hasn't changed.\n"
}
