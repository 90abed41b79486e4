// Answers `why`, by putting the window's diagnosis into words and pictures.
part stories

import ./advice
import ./commands { Question, Subject }
import ./drawing { Key, Picture }
import ./heap { Area, Heap }
import ./history { is_freed }
import ./landings { Landing }
import ./layout { Amount, Block, Layout, RequestId }
import ./naming
import ./overview { block_text, map_rows, room_text, step_text }
import ./sizes
import ./tally
import ./trace { Name, Step, Trace }
import ./window { Stretch }

// More stories than this would push the picture off the screen, so they wait for `all`.
const usual_stories = 6

const ask_for_all = "Ask again with all at the end to have each one named."

// A stretch that covers fewer of the map's cells than this is also drawn by itself.
const legible_cells = 16

// Whose heap a scene shows, and whether the trace has gone on since.
type Setting =
  | present      // The session's heap, as it is now.
  | past         // The session's heap, at an earlier step.
  | replay_end   // A replay's heap, after the last step.
  | replay_past  // A replay's heap, at an earlier step.

fn Setting.of(heap: Heap, step: Step) -> Setting {
  is_earlier = step < heap.step
  if heap.apart is none {
    if is_earlier { :past } else { :present }
  } else {
    if is_earlier { :replay_past } else { :replay_end }
  }
}

// One area of a heap, as it was after some step.
type Scene {
  trace: read Trace,
  heap: read Heap,
  area: Area,
  step: Step,
  setting: Setting,
  tells_all: Bool,
  has_color: Bool,
}
  claim @heap.follows(@trace) and @heap.remembers()
  claim @step <= @trace.steps().size
  claim @setting == Setting.of(@heap, @step)

pub fn answer(trace: Trace, heap: Heap, question: Question, has_color: Bool) -> Text {
  proved require heap.follows(trace) and heap.remembers()

  // Outside a replay, the advice is for the heap as it is now, whichever step was asked about.
  spec present = heap.layout(trace, :main, heap.step)
  claim every wanted: Amount {
    if succeeds
        and heap.apart is none
        and is_wanted(trace, heap, question.subject, wanted)
        and window.diagnose(present, wanted) is :split(stretch) {
      advises(trace, question.tells_all, :command, result, present, stretch)
    }
  }

  now = Scene {
    trace,
    heap,
    area: :main,
    step: heap.step,
    setting: Setting.of(heap, heap.step),
    tells_all: question.tells_all,
    has_color,
  }

  id = match question.subject {
    :size(wanted) =>
      return "Wanted: {sizes.text(wanted)}, after {step_text(now.step)}{now.place()}.\n"
        + now.explain(wanted)
    :request(label, number) => trace.find_request(label, number)
    :last_refusal => heap.refusals().last()
      else return "Nothing has been refused. To try a size, type one, as in why 4K.\n"
  }

  if heap.offset_of(id) is not none { return now.stories([id]) }

  // A refusal changes nothing, so the heap after its step is the one that refused it.
  (area, step) = (heap.area_of(trace.label_of(id)), trace.asked_at(id))
  then = Scene { ..now, area, step, setting: Setting.of(heap, step) }
  refusal = "{block_text(trace, id)} was refused at {step_text(then.step)}{then.place()}.\n"
    + then.explain(trace.size_of(id))
  if then.setting is :past { refusal + "\n" + now.outlook(trace.size_of(id)) } else { refusal }
}

fn Scene.place(self) -> Text {
  match @setting {
    :present | :past => ""
    :replay_end | :replay_past => ", in the {@area.name} area"
  }
}

fn Scene.explain(self, wanted: Amount) -> Text {
  spec shown = @heap.layout(@trace, @area, @step)

  // The window is given the area's blocks as first fit had them after the scene's step.
  claim advice.is_layout_of(
    shown,
    @heap.fates(@trace.steps()[..@step], @area),
    @heap.area_size(@area),
  )

  // The answer gives the window's verdict, and a `free` line has just the blocks that it picked.
  claim match window.diagnose(shown, wanted) {
    :fits(hole) => result.starts_with("It fits, in {hole_text(hole)}.\n")
    :shortage => result.starts_with("That's a plain shortage, and not fragmentation.\n")
    :split(stretch) =>
      result.starts_with("That's fragmentation: ") and @gives_advice(result, shown, stretch)
  }

  layout = @heap.layout(@trace, @area, @step)
  key = Key.new(@trace, layout, @has_color)
  var picture = Picture.new(@trace, layout, key, map_rows)
  total = layout.end - layout.start
  match window.diagnose(layout, wanted) {
    :fits(hole) => {
      picture.mark(hole.start, hole.start + wanted, '~')
      "It fits, in {hole_text(hole)}.\n" + picture.rows(key) + @own_legend(picture, key)
    }
    :shortage => {
      reason = if total == 0 {
        "The other area has the whole heap."
      } else if wanted > total {
        "It wouldn't fit even if all {sizes.text(total)} were free."
      } else {
        "Only {room_text(layout)}, which is {sizes.text(wanted - layout.free_bytes())} too little."
      }

      "That's a plain shortage, and not fragmentation.\n{reason}\n"
        + picture.rows(key)
        + picture.legend(@trace, key)
    }
    :split(stretch) => {
      "That's fragmentation: {room_text(layout)}, "
        + "but the widest hole is {sizes.text(layout.widest_gap())}.\n"
        + @blame(layout, stretch, key, picture)
    }
  }
}

// Says in brief what a request would meet now, after an earlier refusal has been explained.
fn Scene.outlook(self, wanted: Amount) -> Text {
  proved require @step == @heap.step and @heap.apart is none

  spec shown = @heap.layout(@trace, @area, @step)
  claim match window.diagnose(shown, wanted) {
    :fits(hole) => result.ends_with("it fits, in {hole_text(hole)}.\n")
    :shortage => result.ends_with("it's a plain shortage, and not fragmentation.\n")
    :split(stretch) => advises(@trace, @tells_all, :command, result, shown, stretch)
  }

  layout = @heap.layout(@trace, @area, @step)
  "Now, after {step_text(@step)}, " + match window.diagnose(layout, wanted) {
    :fits(hole) => "it fits, in {hole_text(hole)}.\n"
    :shortage => "it's a plain shortage, and not fragmentation.\n"
    :split(stretch) => {
      blocks = layout.blocks[stretch.first..stretch.last]
      advice = "freeing {sizes.count(blocks.size, "block")} opens {hole_text(stretch)}"
      if @names_each(blocks.size) {
        advice + ":\n" + @free_line(layout, blocks)
      } else {
        "{advice}.\n{ask_for_all}\n"
      }
    }
  }
}

fn hole_text(stretch: Stretch) -> Text {
  "a hole of {sizes.text(stretch.end - stretch.start)} at {sizes.text(stretch.start)}"
}

// Shows the blocks that split the best stretch, and says how they came there and what to do.
fn Scene.blame(self, layout: Layout, stretch: Stretch, key: Key, take whole: Picture) -> Text {
  proved require layout.shows(@heap.fates(@trace.steps()[..@step], @area))
  claim @gives_advice(result, layout, stretch)

  blockers = layout.blocks[stretch.first..stretch.last]
  inside = Layout { start: stretch.start, end: stretch.end, blocks: blockers }
  @stretch_drawing(inside, key, whole)
    + summary(@trace, blockers)
    + "\n"
    + @blocker_stories(layout, stretch)
    + "\n"
    + @remedy(layout, stretch)
}

fn Scene.stretch_drawing(self, stretch: Layout, key: Key, take whole: Picture) -> Text {
  is_legible =
    stretch.end - stretch.start >= legible_cells * whole.cell_size or whole.cell_size == 1
  legend = @own_legend(whole, key)
  text = marked_rows(whole, stretch, key) + legend
  if is_legible { return text }
  text + "Up close:\n" + marked_rows(Picture.new(@trace, stretch, key, 1), stretch, key)
}

// A drawing can do without a legend as long as its letters are sure to be the map's.
fn Scene.own_legend(self, picture: Picture, key: Key) -> Text {
  if key.may_vary() { picture.legend(@trace, key) } else { "" }
}

fn marked_rows(take picture: Picture, stretch: Layout, key: Key) -> Text {
  picture.mark(stretch.start, stretch.end, '~')
  for block in stretch.blocks { picture.mark(block.start, block.end, '^') }
  picture.rows(key)
}

fn summary(trace: Trace, blockers: [Block]) -> Text {
  bytes = sizes.text(blockers.sum(block => block.size()))
  "The best stretch (~) is split by {sizes.count(blockers.size, "block")} (^) holding {bytes}. "
    + "No fewer would do.\n"
    + if blockers.size > usual_stories { tally.text(trace, blockers) } else { "" }
}

// Whether this many blockers are each named, or only counted.
fn Scene.names_each(self, count: Int) -> Bool { @tells_all or count <= usual_stories }

fn Scene.blocker_stories(self, layout: Layout, stretch: Stretch) -> Text {
  proved require layout.shows(@heap.fates(@trace.steps()[..@step], @area))

  blockers = layout.blocks[stretch.first..stretch.last]
  told = if @names_each(blockers.size) { blockers } else { blockers.first_items(usual_stories) }
  ids = told.map(block => block.request)
  proof landings.are_together(@trace, @heap, @area, @step, layout, stretch.first, ids)
  text = @stories(ids)
  if told.size == blockers.size { return text }
  text + "... and {(blockers.size - told.size).with_commas()} more. {ask_for_all}\n"
}

// Says what freeing the blockers would do, and lists them if that's of any use.
fn Scene.remedy(self, layout: Layout, stretch: Stretch) -> Text {
  proved require layout.shows(@heap.fates(@trace.steps()[..@step], @area))
  claim @gives_advice(result, layout, stretch)

  blockers = layout.blocks[stretch.first..stretch.last]
  effect = "{@opens()} {hole_text(stretch)}"
  if not @names_each(blockers.size) {
    return "Freeing all {blockers.size.with_commas()} {effect}.\n"
  }

  sentence = "Freeing {if blockers.size == 1 { "it" } else { "them" }} {effect}"
  match @setting {
    :present => sentence + ":\n" + @free_line(layout, blockers)
    :past => sentence + ".\n"
    :replay_end | :replay_past => sentence + ":\n" + @names_line(layout, blockers)
  }
}

// The verb "opens", in the scene's tense.
fn Scene.opens(self) -> Text {
  match @setting {
    :present => "opens"
    :replay_end => "in the replay would open"
    :past | :replay_past => "before {step_text(@step)} would have opened"
  }
}

fn Scene.free_line(self, layout: Layout, blockers: [Block]) -> Text {
  // It's there to be typed, so it's only printed for the session's own heap, as it is now.
  proved require @step == @heap.step and @heap.apart is none
  proved require naming.are_by_address(blockers)
  claim any names: List<Name> {
    are_advised(@trace, names, layout, blockers) and result == spelled_line(:command, names)
  }

  "  free {names_text(@trace, layout, blockers)}\n"
}

// Freeing a replay's blockers might not help in the session, so this line isn't a command.
fn Scene.names_line(self, layout: Layout, blockers: [Block]) -> Text {
  proved require naming.are_by_address(blockers)
  claim any names: List<Name> {
    are_advised(@trace, names, layout, blockers) and result == spelled_line(:names_only, names)
  }

  "  {names_text(@trace, layout, blockers)}\n"
}

// Gives "log#6-8 user#1".
fn names_text(trace: Trace, layout: Layout, blockers: [Block]) -> Text {
  proved require naming.are_by_address(blockers)
  claim any names: List<Name> {
    are_advised(trace, names, layout, blockers) and result == spellings(names)
  }

  var text = ""
  chosen = naming.names(trace, layout.blocks, blockers)
  for done, name in chosen {
    invariant text == spellings(chosen[..done])

    if done > 0 { text.add(" ") }
    text.add(name.text())
  }

  text
}

// The rest is for the claims, and is never compiled.

// The question is about this size, or about a refused request that had it.
spec fn is_wanted(trace: Trace, heap: Heap, subject: Subject, wanted: Amount) -> Bool {
  match subject {
    :size(size) => size == wanted
    :request(label, number) => any id: RequestId {
      trace.is_called(id, Name { label, numbers: :one(number) })
        and heap.noted_offset(id) is none
        and trace.act(id, false).size == wanted
    }
    :last_refusal => heap.noted_refusals().last() is some(id)
      and heap.noted_offset(id) is none
      and trace.act(id, false).size == wanted
  }
}

// How an answer's last line gives the blockers.
spec type LineKind = command | names_only

// A replay only names the blockers, and the session's present heap has a command that frees them.
// This goes by the heap, so it doesn't rely on the scene's setting being right.
spec fn Scene.gives_advice(self, text: [u8], layout: Layout, stretch: Stretch) -> Bool {
  if @heap.apart is not none {
    advises(@trace, @tells_all, :names_only, text, layout, stretch)
  } else {
    @step < @heap.step or advises(@trace, @tells_all, :command, text, layout, stretch)
  }
}

// Unless it only counts them, the answer's last line has the names of the stretch's blocks.
spec fn advises(
  trace: Trace,
  tells_all: Bool,
  kind: LineKind,
  text: [u8],
  layout: Layout,
  stretch: Stretch,
) -> Bool {
  stretch.first <= stretch.last <= layout.blocks.size
    and if tells_all or stretch.last - stretch.first <= usual_stories {
      any names: List<Name> {
        are_advised(trace, names, layout, layout.blocks[stretch.first..stretch.last])
          and text.ends_with("\n" + spelled_line(kind, names))
      }
    }
}

spec fn are_advised(trace: Trace, names: [Name], layout: Layout, blockers: [Block]) -> Bool {
  naming.are_just(trace, names, layout.blocks, blockers)
    and naming.are_in_order(trace, names, blockers)
}

spec fn spelled_line(kind: LineKind, names: [Name]) -> [u8] {
  match kind {
    :command => "  free " + spellings(names) + "\n"
    :names_only => "  " + spellings(names) + "\n"
  }
}

// The names, with a space between each and the next.
spec fn spellings(names: [Name]) -> [u8] {
  decreases names.size

  match names {
    [] => ""
    [name] => name.spelling()
    else => spellings(names[..names.size - 1]) + " " + names[names.size - 1].spelling()
  }
}
