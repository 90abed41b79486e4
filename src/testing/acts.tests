// Generates traces, in a form that both a session and a model can be given.
import random { Rng }

// One step for a block such as "log#3". With no size, it's a free.
pub data Act { name: Text, size: Int? }

pub fn label_in(name: Str) -> Str { name.cut('#').0 }

pub fn number_in(name: Str) -> Int { name.cut('#').1?.to_int() else panic("it's a block's name") }

pub fn Act.label(self) -> Str { label_in(@name) }

pub fn Act.line(self) -> Text {
  if @size is some(size) { "alloc {@label()} {size}" } else { "free {@name}" }
}

// The lines that start a heap of this size, and run the acts in it.
pub fn trace_text(heap_size: Int, acts: [Act]) -> Text {
  "heap {heap_size}\n" + acts.map(act => "{act.line()}\n").join("")
}

// `largest_size` is given a label's index, and limits the size of its next request.
pub fn draw_acts(
  edit rng: Rng,
  most_acts: Int,
  labels: [Text],
  largest_size: fn(edit Rng, Int) -> Int,
) -> List<Act> {
  var acts = List<Act>(), unfreed = List<Text>(), counts = List.filled(labels.size, 0)
  for _ in 0..1 + rng.below(most_acts) {
    if unfreed.is_empty() or rng.below(5) < 3 {
      label = rng.below(labels.size)
      counts[label] += 1
      name = "{labels[label]}#{counts[label]}"
      largest = largest_size(edit rng, label)
      acts.push(Act { name, size: 1 + rng.below(largest) })
      unfreed.push(name)
    } else {
      acts.push(Act { name: unfreed.swap_remove(rng.below(unfreed.size)), size: none })
    }
  }

  acts
}

// The usual mix. Each letter is a label, and their blocks are small, medium and large in turn.
pub fn random_acts(seed: u32, letters: Str = "abc") -> List<Act> {
  var rng = random.new(seed)
  labels = letters.chars.map(letter => "{letter}")
  draw_acts(edit rng, 60, labels, (edit _, label) => 3 + 3 * (label % 3))
}
