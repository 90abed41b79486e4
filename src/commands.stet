// Reads one line, whether it was typed or comes from a trace file.
import ./layout { Amount }
import ./sizes
import ./trace { Name }

// What `why` asks about.
pub type Subject = size(Amount) | request(label: Str, number: Int) | last_refusal

// `tells_all` asks for every blocker's story, however many there are.
pub data Question { subject: Subject, tells_all: Bool }

// With no `area_size`, the label gets what it needs. `question` is asked of the replayed heap.
pub data Alternative { label: Str, area_size: Amount?, question: Question? }

pub type Command =
  | heap(Amount)
  | alloc(label: Str, Amount)
  | free(List<Name>)
  | map
  | why(Question)
  | replay(Alternative)
  | compare(labels: List<Str>)
  | help
  | quit

pub fn Command.is_change(self) -> Bool { self is :heap(_) | :alloc(_, _) | :free(_) }

pub table Verb | usage: Str                      | purpose: Str {
  heap         | "heap SIZE"                     | "start again with an empty heap"
  alloc        | "alloc LABEL SIZE"              | "ask for a block, named LABEL#1, LABEL#2, ..."
  free         | "free NAME..."                  | "free blocks, such as log#3 or log#6-8, or a label"
  map          | "map"                           | "draw the heap"
  why          | "why [SIZE|LABEL#N] [all]"      | "explain a size, a block or the last refusal"
  replay       | "replay LABEL [SIZE] [why ...]" | "try the label in a separate area"
  compare      | "compare [LABEL...]"            | "try labels apart in turn, and rank them"
  help         | "help"                          | "show this list"
  quit         | "quit"                          | "leave"
}

pub type Mistake =
  | not_text
  | inner_return
  | unknown_verb(Text)
  | wrong_words(Verb)
  | bad_size(Text)
  | bad_label(Text)
  | bad_name(Text)
  | bad_range(Text)

pub fn Mistake.message(self) -> Text {
  match self {
    :not_text => "the line isn't UTF-8 text, or has a control character"
    :inner_return => "a carriage return is in the middle of the line: end each line with a newline"
    :unknown_verb(word) => "{word} isn't a command: try help"
    :wrong_words(verb) => "expected: {verb.usage}"
    :bad_size(word) => "{word} isn't a whole size from 1B to 65,536T, such as 512 or 4K"
    :bad_label(word) => "{word} isn't a label, since a label has no #"
    :bad_name(word) => "{word} isn't a block's name, such as log#3"
    :bad_range(word) => "{word} isn't a range of blocks, such as log#6-8"
  }
}

const blanks = ascii_set(" \t\r")

// Returns none if the line is blank or only a comment.
pub fn parse(line: [u8]) -> Command? {
  // It was probably meant to end a line, and what follows would be lost in a comment or a command.
  if line.trim_chars(blanks).has('\r') { fail Mistake.inner_return }

  words = words_of(line)
  first = try words.first()
  verb = Verb.from_name(first) else fail Mistake.unknown_verb(first)
  match (verb, words[1..]) {
    (:heap, [size]) => :heap(parse_size(size))
    (:alloc, [label, size]) => :alloc(parse_label(label), parse_size(size))
    (:free, [_, ..]) => :free(words[1..].map(word => parse_name_or_range(word)))
    (:map, []) => :map
    (:why, _) => :why(parse_question(words[1..]))
    (:replay, [label, ..]) => :replay(parse_alternative(label, words[2..]))
    (:compare, _) => :compare(words[1..].map(word => parse_label(word)))
    (:help, []) => :help
    (:quit, []) => :quit
    else => fail Mistake.wrong_words(verb)
  }
}

// A word that begins with # starts a comment, but `free log #2` is a slip that would free all of
// `log`. Words are printed again later, so one that could steer the terminal is refused here.
fn words_of(line: [u8]) -> List<Str> {
  text = line.utf8() else fail Mistake.not_text
  var words = List<Str>()
  for word in text.words() {
    is_comment = word.starts_with("#")
    is_slip = is_comment and word.get(1) is some('0'..='9') and words.first() == "free"
    if is_comment and not is_slip { break }
    if not is_printable(word) { fail Mistake.not_text }
    if is_slip { fail Mistake.bad_name(word) }
    words.push(word)
  }

  words
}

fn is_printable(word: Str) -> Bool {
  word.bytes.all(byte => byte is '!'..='~') or not word.chars.any(c => c.is_unsafe_to_print())
}

fn parse_size(word: Str) -> Amount { sizes.parse(word) else fail Mistake.bad_size(word) }

fn parse_label(word: Str) -> Str {
  if word.has('#') { fail Mistake.bad_label(word) }
  word
}

// `digits` is what follows the # in `word`.
fn parse_block_number(digits: Str, word: Str) -> Int {
  digits.parse_digits(10) else fail Mistake.bad_name(word)
}

// A label may have a hyphen too, so only one after the # makes a range.
fn parse_name_or_range(word: Str) -> Name {
  (label, some(digits)) = word.cut('#') else return Name { label: word, numbers: :all }
  (from, some(to)) = digits.cut('-')
    else return Name { label, numbers: :one(parse_block_number(digits, word)) }
  first = from.parse_digits(10) else fail Mistake.bad_range(word)
  last = to.parse_digits(10) else fail Mistake.bad_range(word)
  Name { label, numbers: :range(first, last) }
}

fn parse_question(words: [Str]) -> Question {
  tells_all = words.last() == "all"
  subject: Subject = match words[..words.size - Int(tells_all)] {
    [] => :last_refusal
    [word] if word.cut('#') is (label, some(digits)) =>
      :request(label, parse_block_number(digits, word))
    [word] if word[0].is_digit() => :size(parse_size(word))
    else => fail Mistake.wrong_words(:why)
  }

  Question { subject, tells_all }
}

fn parse_alternative(label: Str, words: [Str]) -> Alternative {
  why_at = words.find("why") else words.size
  area_size: Amount? = match words[..why_at] {
    [] => none
    [size] => parse_size(size)
    else => fail Mistake.wrong_words(:replay)
  }

  question = if why_at < words.size { some(parse_question(words[why_at + 1..])) } else { none }
  Alternative { label: parse_label(label), area_size, question }
}

pub fn help() -> Text {
  width = Verb.all.map(verb => verb.usage.size).max() else 0
  Verb.all.map(verb => "  {verb.usage.pad_end(width)}  {verb.purpose}\n").join("")
    + "A size is a number of bytes, or has K, M, G or T after it. # starts a comment.\n"
}
