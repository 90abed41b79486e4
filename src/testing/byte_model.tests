// A slow model of a heap, byte by byte, and of what `why` should say about it.
import ./acts { Act, label_in, number_in }
import ./wording { bytes_text, plural }

// A run of bytes, and the names of the blocks that have any of them.
pub data Run { start: Int, end: Int, names: List<Text> }

// What the model saw as it placed a block.
pub data Memory { size: Int, step: Int, hole: Run, skipped: Int, below: Text, widener: Text }

// The model is written from the spec, for one area. It keeps the name of each byte's block, or ""
// if it's free, and the last block whose freeing left that byte in a larger hole.
pub type Model {
  pub readonly start: Int,
  pub readonly owners: List<Text>,
  wideners: List<Text>,
  asked: List<Text> = [],
  pub readonly memories: Map<Text, Memory> = Map(),
  freed_at: Map<Text, Int> = Map(),
}

pub fn Model.new(start: Int, end: Int) -> Model {
  Model { start, owners: List<Text>.filled(end, ""), wideners: List<Text>.filled(end, "") }
}

// The hole that would be left by freeing all that has a byte from `from` up to `to`.
fn Model.opened(self, from: Int, to: Int) -> Run {
  names = Set.of(@owners[from..to].filter(owner => owner != "")).keys()
  var start = from, end = to
  while start > @start and (@owners[start - 1] == "" or names.has(@owners[start - 1])) {
    start -= 1
  }

  while end < @owners.size and (@owners[end] == "" or names.has(@owners[end])) { end += 1 }
  Run { start, end, names }
}

pub fn Model.bytes_of(self, names: [Text]) -> Int { @owners.count(owner => names.has(owner)) }

pub fn Model.widest_below(self, end: Int) -> Int {
  @owners[@start..end].split_where(owner => owner != "").map(bytes => bytes.size).max() else 0
}

// Tries the request at every address, and picks the fewest blocks, then bytes, then the lowest.
pub fn Model.best_run(self, size: Int) -> Run? {
  List
    .filled_by(
      max(@owners.size - @start - size + 1, 0),
      i => @opened(@start + i, @start + i + size),
    )
    .min_by(run => (run.names.size, @bytes_of(run.names), run.start))
}

pub fn Model.perform(edit self, act: Act, step: Int) {
  if act.size is some(size) {
    @asked.push(act.name)
    hole = @best_run(size) else return
    if not hole.names.is_empty() { return }
    @memories[act.name] = Memory {
      size,
      step,
      hole,
      skipped: @widest_below(hole.start),
      below: if hole.start == @start { "" } else { @owners[hole.start - 1] },
      widener: @wideners[hole.start],
    }

    for at in hole.start..hole.start + size { @owners[at] = act.name }
  } else {
    first = @owners.find(act.name) else return
    hole = @opened(first, first + 1)
    for at in hole.start..hole.end { (@owners[at], @wideners[at]) = ("", act.name) }
    @freed_at[act.name] = step
  }
}

pub fn Run.text(self) -> Text { "a hole of {@end - @start}B at {bytes_text(@start)}" }

fn Model.fate(self, name: Str) -> Text {
  if @freed_at.get(name) is some(step) {
    "{name}, freed in step {step}"
  } else {
    "{name}, still there"
  }
}

// Returns none if the request was refused.
pub fn Model.story(self, name: Str) -> Text? {
  Memory { size, step, hole, skipped, below, widener } = try @memories.get(name)
  place = if below == "" { "at the very bottom" } else { "right after {@fate(below)}" }
  past = if widener == "" {
    " of memory that had never been used"
  } else {
    ", last widened by {@fate(widener)}"
  }

  "{name} ({size}B) landed at {bytes_text(hole.start)} in step {step}, {place}.\n"
    + "  The lowest hole that fit was {hole.end - hole.start}B{past}.\n"
    + if skipped == 0 {
      ""
    } else {
      "  The holes below it were too small: the widest was {skipped}B.\n"
    }
}

pub fn Model.is_short_of(self, size: Int) -> Bool {
  @owners[@start..].count(owner => owner == "") < size
}

// Each blocker goes with those of its label that a range could reach without freeing another block.
pub fn Model.free_line(self, names: [Text]) -> Text {
  var words = List<Text>()
  for name in names {
    (label, own) = (label_in(name), number_in(name))
    others = @owners.filter(owner => label_in(owner) == label and not names.has(owner))
    run = names
      .filter(each => label_in(each) == label)
      .map(each => number_in(each))
      .filter(
        number => not others.any(other => min(own, number) < number_in(other) < max(own, number))
      )
      .sorted()
    words.push_unique(if run.size < 3 { name } else { "{label}#{run[0]}-{run[run.size - 1]}" })
  }

  "free {words.join(" ")}"
}

// The lines that say whose these blockers are.
pub fn Model.tally(self, names: [Text]) -> Text {
  if names.size <= 6 { return "" }
  var left = copy names, text = ""
  while not left.is_empty() {
    groups = left.map(name => left.filter(other => label_in(other) == label_in(name)))
    best = groups.min_by(group => {
      first_use = @asked.find("{label_in(group[0])}#1") else panic("it's in the same area")
      (-group.size, -@bytes_of(group), first_use)
    }) else panic("some are left")

    (title, told) = if text.count("\n") < 6 {
      (label_in(best[0]), best)
    } else {
      ("the rest", left)
    }

    text.add("  {title}: {@bytes_of(told)}B in {plural(told.size, "block")}\n")
    left = left.filter(name => not told.has(name))
  }

  text
}

// How the answer about an earlier refusal ends, if it was asked with `all`.
pub fn Model.ending(self, size: Int, step: Int) -> Text {
  now = "\nNow, after step {step}, "
  if @is_short_of(size) {
    return "{now}it's a plain shortage, and not fragmentation.\n"
  }

  best = @best_run(size) else panic("the area has that many bytes")
  if best.names.is_empty() { return "{now}it fits, in {best.text()}.\n" }
  blocks = plural(best.names.size, "block")
  "{now}freeing {blocks} opens {best.text()}:\n  {@free_line(best.names)}\n"
}
