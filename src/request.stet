// Reads what the student types.
import ./disk { Lsn, PageNumber }
import ./recovery { Step }

pub type Request =
  | step(Step)
  | show
  | hex
  | page_bytes(PageNumber)
  | record_bytes(Lsn)
  | hint
  | shrink
  | help
  | quit
  | nothing

const no_break_space = "\u{a0}"

pub fn parse(line: Str) -> Request? {
  plain = line.lower_ascii().replace(no_break_space, " ")
  match words_before_comment(plain) {
    [] => :nothing
    ["redo" | "r", number] => :step(:redo(try parse_lsn(number)))
    ["skip" | "s", number] => :step(:skip(try parse_lsn(number)))
    ["undo" | "u", number] => :step(:undo(try parse_lsn(number)))
    ["done"] => :step(:done)
    ["show"] => :show
    ["bytes"] => :hex
    ["bytes", place] => parse_place(place)
    ["hint"] => :hint
    ["shrink"] => :shrink
    ["help" | "?"] => :help
    ["quit" | "q" | "exit"] => :quit
    else => none
  }
}

// A # starts a comment, unless it's the sign before a record's number, as in "redo #3". That sign
// is dropped.
fn words_before_comment(line: Str) -> List<Str> {
  var words = List<Str>()
  for word in line.words() {
    has_sign = word.starts_with("#")
      and word.get(1) is some('0'..='9')
      and words.last() is some("redo" | "r" | "skip" | "s" | "undo" | "u" | "bytes")
    (kept, comment) = word[if has_sign { 1 } else { 0 }..].cut('#')
    if not kept.is_empty() { words.push(kept) }
    if comment is not none { break }
  }

  words
}

fn parse_lsn(word: Str) -> Lsn? { Lsn.of(try word.parse_digits(10)) }

fn parse_place(word: Str) -> Request? {
  if word.size == 1 and disk.page_with_letter(word[0].upper_ascii()) is some(number) {
    return :page_bytes(number)
  }

  :record_bytes(try parse_lsn(word))
}

test parse {
  "redo 3"                    => :step(:redo(3))
  "  U   #12 # T2 was open"   => :step(:undo(12))
  "s 0"                       => :step(:skip(0))
  "bytes b"                   => :page_bytes(1)
  "bytes 7"                   => :record_bytes(7)
  "# a note"                  => :nothing
  "bytes d"                   => none
  "redo"                      => none
  "redo#1"                    => none
  "redo # 1"                  => none
  "redo ##1"                  => none
  "redo #1st"                 => none
  "redo -1"                   => none
  "redo 1 2"                  => none
  "redo 99999999999999999999" => none
}
