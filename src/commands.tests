expect parse("heap 64K") == :heap(65_536)
expect parse("\talloc  café 12  # for the menu") == :alloc("café", 12)

expect parse("free log#3 job")
  == :free([Name { label: "log", numbers: :one(3) }, Name { label: "job", numbers: :all }])

expect parse("free my-log#6-8 a-1")
  == :free([Name { label: "my-log", numbers: :range(6, 8) }, Name { label: "a-1", numbers: :all }])

expect parse("") is none and parse("  # alloc a 1") is none
expect parse("why") == :why(Question { subject: :last_refusal, tells_all: false })
expect parse("why 1K all") == :why(Question { subject: :size(1024), tells_all: true })
expect parse("why 1K#2") == :why(Question { subject: :request("1K", 2), tells_all: false })
expect parse("replay why") == :replay(Alternative { label: "why", area_size: none, question: none })

expect parse("replay log 2K why 9") == :replay(Alternative {
  label: "log",
  area_size: 2048,
  question: Question { subject: :size(9), tells_all: false },
})

expect parse("compare") == :compare([])
expect parse("compare all log all # why") == :compare(["all", "log", "all"])

expect parse("compare log#1") fails :bad_label(_)
expect parse("replay log 1 2") fails :wrong_words(:replay)
expect parse("why log") fails :wrong_words(:why)
expect parse("malloc a 1") fails :unknown_verb(_)
expect parse("alloc a") fails :wrong_words(:alloc)
expect parse("free") fails :wrong_words(:free)
expect parse("map it") fails :wrong_words(:map)
expect parse("alloc a 0") fails :bad_size(_)
expect parse("alloc a#1 1") fails :bad_label(_)
expect parse("free a#") fails :bad_name(_)
expect parse("free a#99999999999999999999") fails :bad_name(_)
expect parse([0xff]) fails :not_text
expect parse("alloc \u{1b}[2J 1") fails :not_text
expect parse("alloc a\u{9b}2J 1") fails :not_text

test "a range needs just two numbers" {
  numbers =
    each("6-", "-8", "-", "6--8", "6-7-8", "6-+8", "6-log#8", "1-1,000", "1-{"9".repeat(20)}")
  expect parse("free log#{numbers}") fails :bad_range(_)
}

test "only free takes a range" {
  expect parse("{each("why", "replay log why")} log#6-8{each("", " all")}") fails :bad_name(_)
  expect parse("{each("compare", "replay")} log#6-8") fails :bad_label(_)
}

expect help().contains("  free blocks, such as log#3 or log#6-8, or a label\n")

test "no line makes it panic" (verb: Verb, rest: List<u8>) {
  _ = parse(concat(["{verb.name} ", rest])) catch _ { none }
}

test "a stray space in a block's name never frees its whole label" (number: u16) {
  set_time_limit(120s)
  (name, others) = ("log#{number}{each("", "-70000")}", each("", "job#1 "))
  at = each(0..=name.size)
  line = "free {others}{name[..at]}{each(" ", "\t", "  ")}{name[at..]}{each("", " job#2", " # x")}"
  some(:free(names)) = (parse(line) catch _ { none }) else return
  expect not names.has(Name { label: "log", numbers: :all })
}

test "a comment changes nothing, unless it's a number on a free line" (verb: Verb, rest: Text) {
  line = "{verb.name} {each("", "8", "log", "log 8", "log#1")}"
  comment = "#{each("", " ", "#", "x", "0", "9", "9\u{1b}")}{rest}"
  if has_inner_return(comment) {
    expect parse("{line} {comment}") fails :inner_return
  } else if verb is :free and comment.get(1) is some('0'..='9') {
    word = comment.words().first() else panic("it has a #")
    if word.chars.any(c => c.is_unsafe_to_print()) {
      expect parse("{line} {comment}") fails :not_text
    } else {
      expect outcome_of("{line} {comment}") == "{word} isn't a block's name, such as log#3"
    }
  } else {
    expect outcome_of("{line} {comment}") == outcome_of(line)
  }
}

table Scrap       | bytes: [u8] {
  carriage_return | "\r"
  space           | " "
  tab             | "\t"
  form_feed       | "\u{c}"
  command         | "free a"
  comment         | "#"
  not_utf8        | [0xff]
}

fn has_text(bytes: [u8]) -> Bool { bytes.any(byte => byte is not ' ' | '\t' | '\r') }

fn has_inner_return(line: [u8]) -> Bool {
  any at, byte in line {
    byte == '\r' and has_text(line[..at]) and has_text(line[at..])
  }
}

test "a carriage return is a mistake just when it has text on both sides" (scraps: List<Scrap>) {
  line = scraps.flat_map(scrap => copy scrap.bytes)
  expect outcome_of(line).contains("carriage return") == has_inner_return(line)
  if not has_inner_return(line) {
    expect outcome_of(line) == outcome_of(line.replace("\r", ""))
  }
}

fn outcome_of(line: [u8]) -> Text {
  parsed = parse(line) catch mistake { return mistake.message() }
  if parsed is some(command) { "{command}" } else { "no command" }
}
