// Answers `why`, by putting the window's diagnosis into words and pictures.
part stories

import ./advice
import ./commands { Question, Subject }
import ./drawing { Key, Picture }
import ./heap { Area, Heap }
import ./history { is_freed }
import ./landings { Landing }
import ./layout { Amount, Block, Layout, RequestId }
import ./naming
import ./overview { block_text, map_rows, room_text, step_text }
import ./sizes
import ./tally
import ./trace { Name, Step, Trace }
import ./window { Stretch }

// More stories than this would push the picture off the screen, so they wait for `all`.
const usual_stories = 6

const ask_for_all = "Ask again with all at the end to have each one named."

// A stretch that covers fewer of the map's cells than this is also drawn by itself.
const legible_cells = 16

// One area of a heap, as it was after some step.
type Scene {
  trace: read Trace,
  heap: read Heap,
  area: Area,
  step: Step,
  tells_all: Bool,
  has_color: Bool,
}
  claim @heap.follows(@trace) and @heap.remembers()
  claim @step <= @trace.steps().size

pub fn answer(trace: Trace, heap: Heap, question: Question, has_color: Bool) -> Text {
  proved require heap.follows(trace) and heap.remembers()

  // Outside a replay, the advice is for the heap as it is now, whichever step was asked about.
  spec present = heap.layout(trace, :main, heap.step)
  claim every wanted: Amount {
    if succeeds
        and heap.apart is none
        and is_wanted(trace, heap, question.subject, wanted)
        and window.diagnose(present, wanted) is :split(stretch) {
      advises(trace, question.tells_all, "\n  free", result, present, stretch)
    }
  }

  now = Scene {
    trace,
    heap,
    area: :main,
    step: heap.step,
    tells_all: question.tells_all,
    has_color,
  }

  id = match question.subject {
    :size(wanted) =>
      return "Wanted: {sizes.text(wanted)}, after {step_text(now.step)}{now.place()}.\n"
        + now.explain(wanted)
    :request(label, number) => trace.find_request(label, number)
    :last_refusal => heap.refusals().last()
      else return "Nothing has been refused. To try a size, type one, as in why 4K.\n"
  }

  if heap.offset_of(id) is not none { return now.stories([id]) }

  // A refusal changes nothing, so the heap after its step is the one that refused it.
  then = Scene { ..now, area: heap.area_of(trace.label_of(id)), step: trace.asked_at(id) }
  refusal = "{block_text(trace, id)} was refused at {step_text(then.step)}{then.place()}.\n"
    + then.explain(trace.size_of(id))
  if then.is_outdated() { refusal + "\n" + now.outlook(trace.size_of(id)) } else { refusal }
}

// The question is about this size, or about a refused request that had it.
spec fn is_wanted(trace: Trace, heap: Heap, subject: Subject, wanted: Amount) -> Bool {
  match subject {
    :size(size) => size == wanted
    :request(label, number) => any id: RequestId {
      trace.is_called(id, Name { label, numbers: :one(number) })
        and heap.noted_offset(id) is none
        and trace.act(id, false).size == wanted
    }
    :last_refusal => heap.noted_refusals().last() is some(id)
      and heap.noted_offset(id) is none
      and trace.act(id, false).size == wanted
  }
}

fn Scene.place(self) -> Text {
  if @heap.apart is none { "" } else { ", in the {@area.name} area" }
}

// The session has gone on since, so a `free` line for this scene might not work any more.
fn Scene.is_outdated(self) -> Bool { @heap.apart is none and @step < @heap.step }

fn Scene.explain(self, wanted: Amount) -> Text {
  spec shown = @heap.layout(@trace, @area, @step)

  // The window is given the area's blocks as first fit had them after the scene's step.
  claim advice.is_layout_of(
    shown,
    @heap.fates(@trace.steps()[..@step], @area),
    @heap.area_size(@area),
  )

  // The answer gives the window's verdict, and a `free` line has just the blocks that it picked.
  claim match window.diagnose(shown, wanted) {
    :fits(hole) => result.starts_with("It fits, in {hole_text(hole)}.\n")
    :shortage => result.starts_with("That's a plain shortage, and not fragmentation.\n")
    :split(stretch) => result.starts_with("That's fragmentation: ")
      and (@is_outdated() or advises(@trace, @tells_all, @lead(), result, shown, stretch))
  }

  layout = @heap.layout(@trace, @area, @step)
  key = Key.new(@trace, layout, @has_color)
  var picture = Picture.new(@trace, layout, key, map_rows)
  total = layout.end - layout.start
  match window.diagnose(layout, wanted) {
    :fits(hole) => {
      picture.mark(hole.start, hole.start + wanted, '~')
      "It fits, in {hole_text(hole)}.\n" + picture.rows(key) + @own_legend(picture, key)
    }
    :shortage => {
      reason = if total == 0 {
        "The other area has the whole heap."
      } else if wanted > total {
        "It wouldn't fit even if all {sizes.text(total)} were free."
      } else {
        "Only {room_text(layout)}, which is {sizes.text(wanted - layout.free_bytes())} too little."
      }

      "That's a plain shortage, and not fragmentation.\n{reason}\n"
        + picture.rows(key)
        + picture.legend(@trace, key)
    }
    :split(stretch) => {
      "That's fragmentation: {room_text(layout)}, "
        + "but the widest hole is {sizes.text(layout.widest_gap())}.\n"
        + @blame(layout, stretch, key, picture)
    }
  }
}

// Says in brief what a request would meet now, after an earlier refusal has been explained.
fn Scene.outlook(self, wanted: Amount) -> Text {
  proved require @step == @heap.step and @heap.apart is none

  spec shown = @heap.layout(@trace, @area, @step)
  claim match window.diagnose(shown, wanted) {
    :fits(hole) => result.ends_with("it fits, in {hole_text(hole)}.\n")
    :shortage => result.ends_with("it's a plain shortage, and not fragmentation.\n")
    :split(stretch) => advises(@trace, @tells_all, "\n  free", result, shown, stretch)
  }

  layout = @heap.layout(@trace, @area, @step)
  "Now, after {step_text(@step)}, " + match window.diagnose(layout, wanted) {
    :fits(hole) => "it fits, in {hole_text(hole)}.\n"
    :shortage => "it's a plain shortage, and not fragmentation.\n"
    :split(stretch) => {
      blocks = layout.blocks[stretch.first..stretch.last]
      advice = "freeing {sizes.count(blocks.size, "block")} opens {hole_text(stretch)}"
      if @tells_all or blocks.size <= usual_stories {
        advice + ":" + @free_line(layout, blocks)
      } else {
        "{advice}.\n{ask_for_all}\n"
      }
    }
  }
}

fn hole_text(stretch: Stretch) -> Text {
  "a hole of {sizes.text(stretch.end - stretch.start)} at {sizes.text(stretch.start)}"
}

fn Scene.blame(self, layout: Layout, stretch: Stretch, key: Key, take whole: Picture) -> Text {
  proved require layout.shows(@heap.fates(@trace.steps()[..@step], @area))
  claim @is_outdated() or advises(@trace, @tells_all, @lead(), result, layout, stretch)

  blocks = layout.blocks[stretch.first..stretch.last]
  inside = Layout { start: stretch.start, end: stretch.end, blocks }
  is_legible =
    stretch.end - stretch.start >= legible_cells * whole.cell_size or whole.cell_size == 1
  legend = @own_legend(whole, key)
  var text = marked_rows(whole, inside, key) + legend
  if not is_legible {
    text += "Up close:\n" + marked_rows(Picture.new(@trace, inside, key, 1), inside, key)
  }

  bytes = sizes.text(blocks.sum(block => block.size()))
  text.add("The best stretch (~) is split by {sizes.count(blocks.size, "block")} (^) holding ")
  text.add("{bytes}. No fewer would do.\n")
  if blocks.size > usual_stories { text.add(tally.text(@trace, blocks)) }
  text.add("\n")

  told = if @tells_all { blocks } else { blocks.first_items(usual_stories) }
  ids = told.map(block => block.request)
  proof landings.are_together(@trace, @heap, @area, @step, layout, stretch.first, ids)
  text.add(@stories(ids))

  opens = if @step < @heap.step {
    "before {step_text(@step)} would have opened"
  } else if @heap.apart is none {
    "opens"
  } else {
    "in the replay would open"
  }

  if told.size < blocks.size {
    text.add("... and {(blocks.size - told.size).with_commas()} more. {ask_for_all}\n\n")
    text.add("Freeing all {blocks.size.with_commas()} {opens} {hole_text(stretch)}.\n")
  } else {
    text.add("\nFreeing {if blocks.size == 1 { "it" } else { "them" }} {opens} ")
    text.add(hole_text(stretch))
    if @is_outdated() {
      text.add(".\n")
    } else if @heap.apart is none {
      text.add(":" + @free_line(layout, blocks))
    } else {
      text.add(":" + names_line(@trace, "\n ", layout, blocks))
    }
  }

  text
}

// What comes before the blockers' names. Freeing a replay's might not help in the session.
spec fn Scene.lead(self) -> [u8] {
  if @heap.apart is none { "\n  free" } else { "\n " }
}

// Unless it only counts them, the answer ends with `lead` and the names of the stretch's blocks.
spec fn advises(
  trace: Trace,
  tells_all: Bool,
  lead: [u8],
  text: [u8],
  layout: Layout,
  stretch: Stretch,
) -> Bool {
  stretch.first <= stretch.last <= layout.blocks.size
    and if tells_all or stretch.last - stretch.first <= usual_stories {
      blockers = layout.blocks[stretch.first..stretch.last]
      any names: List<Name> {
        naming.are_just(trace, names, layout.blocks, blockers)
          and naming.are_in_order(trace, names, blockers)
          and text.ends_with(lead + spellings(names) + "\n")
      }
    }
}

spec fn spellings(names: [Name]) -> [u8] { names.flat_map(name => " " + name.spelling()) }

fn Scene.free_line(self, layout: Layout, blocks: [Block]) -> Text {
  // It's there to be typed, so it's only printed for the session's own heap, as it is now.
  proved require @step == @heap.step and @heap.apart is none
  proved require naming.are_by_address(blocks)
  claim any names: List<Name> {
    naming.are_just(@trace, names, layout.blocks, blocks)
      and naming.are_in_order(@trace, names, blocks)
      and result == "\n  free" + spellings(names) + "\n"
  }

  names_line(@trace, "\n  free", layout, blocks)
}

fn names_line(trace: Trace, lead: Str, layout: Layout, blocks: [Block]) -> Text {
  proved require naming.are_by_address(blocks)
  claim any names: List<Name> {
    naming.are_just(trace, names, layout.blocks, blocks)
      and naming.are_in_order(trace, names, blocks)
      and result == lead + spellings(names) + "\n"
  }

  var text: Text = lead
  chosen = naming.names(trace, layout.blocks, blocks)
  for done, name in chosen {
    invariant text == lead + spellings(chosen[..done])

    text.add(" {name.text()}")
  }

  text + "\n"
}

// A drawing can do without a legend as long as its letters are sure to be the map's.
fn Scene.own_legend(self, picture: Picture, key: Key) -> Text {
  if key.may_vary() { picture.legend(@trace, key) } else { "" }
}

fn marked_rows(take picture: Picture, stretch: Layout, key: Key) -> Text {
  picture.mark(stretch.start, stretch.end, '~')
  for block in stretch.blocks { picture.mark(block.start, block.end, '^') }
  picture.rows(key)
}
