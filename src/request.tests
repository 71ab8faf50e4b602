const spaces: List<Text> = [" ", "\t", "\u{a0}", " \u{a0}\u{a0} "]

// Every way to write a request, with what it means.
fn spellings(lsn: Lsn) -> List<(Text, Request)> {
  var found: List<(Text, Request)> = [
    ("", :nothing),
    ("done", :step(:done)),
    ("show", :show),
    ("bytes", :hex),
    ("bytes B", :page_bytes(1)),
    ("hint", :hint),
    ("shrink", :shrink),
    ("help", :help),
    ("?", :help),
    ("quit", :quit),
    ("q", :quit),
    ("exit", :quit),
  ]
  for (verbs, meaning) in [
    ("redo r REDO", Request.step(:redo(lsn))),
    ("skip s S", Request.step(:skip(lsn))),
    ("undo u Undo", Request.step(:undo(lsn))),
    ("bytes", Request.record_bytes(lsn)),
  ] {
    for verb in verbs.words() {
      found.push(("{verb} {lsn}", meaning))
      found.push(("{verb} #{lsn}", meaning))
    }
  }

  found
}

test "no spacing or comment changes what a line means" (lsn: Lsn, remark: Text) {
  space = spaces[each(0..spaces.size)]
  for (spelling, meaning) in spellings(lsn) {
    line = spelling.replace(" ", space)
    expect parse("{space}{line}{space}") == meaning
    for comment in [remark, "{lsn}{remark}", " undo #{lsn}"] {
      expect parse("{line}#{comment}") == meaning

      // After a bare `bytes`, this would name a record.
      if line == "bytes" and comment.get(0) is some('0'..='9') { continue }
      expect parse("{line}{space}#{comment}") == meaning
    }
  }
}
