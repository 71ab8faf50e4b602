// Reads what the student types.
import ./disk { Lsn, PageNumber }
import ./recovery { Step }

pub type Request =
  | step(Step)
  | show
  | hex
  | page_bytes(PageNumber)
  | record_bytes(Lsn)
  | hint
  | shrink
  | help
  | quit
  | nothing

// A # starts a comment, unless a digit follows it, as in "redo #3".
pub fn parse(line: Str) -> Request? {
  lowered = line.lower_ascii()
  all_words = lowered.words().list()
  comment =
    all_words.find_where(word => word.starts_with("#") and not (word.get(1) is some('0'..='9')))
  match all_words[..comment else all_words.size] {
    [] => :nothing
    ["redo" | "r", number] => :step(:redo(try parse_lsn(number)))
    ["skip" | "s", number] => :step(:skip(try parse_lsn(number)))
    ["undo" | "u", number] => :step(:undo(try parse_lsn(number)))
    ["done"] => :step(:done)
    ["show"] => :show
    ["bytes"] => :hex
    ["bytes", place] => parse_place(place)
    ["hint"] => :hint
    ["shrink"] => :shrink
    ["help" | "?"] => :help
    ["quit" | "q" | "exit"] => :quit
    else => none
  }
}

fn parse_lsn(word: Str) -> Lsn? { Lsn.of(try word.trim_prefix("#").parse_digits(10)) }

fn parse_place(word: Str) -> Request? {
  if word.size == 1 and disk.page_with_letter(word[0].upper_ascii()) is some(number) {
    return :page_bytes(number)
  }

  :record_bytes(try parse_lsn(word))
}

test parse {
  "redo 3"                    => :step(:redo(3))
  "  U   #12 # T2 was open"   => :step(:undo(12))
  "s 0"                       => :step(:skip(0))
  "bytes b"                   => :page_bytes(1)
  "bytes 7"                   => :record_bytes(7)
  "# a note"                  => :nothing
  "bytes d"                   => none
  "redo"                      => none
  "redo -1"                   => none
  "redo 1 2"                  => none
  "redo 99999999999999999999" => none
}
