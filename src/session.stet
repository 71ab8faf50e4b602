// One sitting at the trainer. It takes a line and returns the reply, and uses no ports.
// The disk and its notes are in desk.stet, the counts in tally.stet, and the words in replies.stet.
import ./choice { Choice, Scale }
import ./desk { Desk }
import ./disk
import ./mistakes { Mistake }
import ./outage { Write }
import ./recovery { Step }
import ./refusal
import ./replies
import ./request
import ./safety
import ./tally { Tally }
import ./textbook
import ./tutor
import ./verdicts { Verdict, are_all_safe, end_with_done }
import ./view

pub type Status = playing | finished | quit

pub type Session {
  choice: Choice,
  desk: Desk,
  tally: Tally = Tally(),
  hints: Int = 0,
  cut_short: Write? = none,  // The sort of write during which the power failed, once it has.
  has_shrunk: Bool = false,
  pub readonly status: Status = :playing,
}
  // A sitting's disk starts out able to pay what the owners are owed, and stays so. Once it's
  // finished, its pages are whole and hold just that.
  claim every method {
    if (old @choice).has_right_outcome(old @desk.database) {
      @choice.has_right_outcome(@desk.database)
    }
  }

  claim if @status == :finished {
    every account: disk.Account {
      page = @desk.database.pages[account.page]
      not page.is_torn()
        and textbook.outcome(@desk.database, account) == Int(page.balances[account.slot])
    }
  }

  claim @choice.scale == :trimmed or @desk.left_out.is_empty()

  // It's finished exactly when the judge has accepted `done`.
  claim (@status == :finished) == end_with_done(@tally.verdicts)

  // The power has failed exactly if the accepted steps have got as far as the outage's write.
  claim (@cut_short is not none) == (@choice.outage is some(number) and number <= @tally.writes)

pub fn Session.new(choice: Choice) -> Session {
  claim result.choice == choice and result.desk.database == choice.crashed_disk()
  claim choice.has_right_outcome(result.desk.database)
  claim result.status == :playing and not result.has_shrunk
  claim result.tally.verdicts.is_empty() and result.desk.skips.is_empty()

  Session { choice, desk: Desk(choice.crashed_disk(), is_trimmed: choice.scale == :trimmed) }
}

// The exercise that the sitting began with was finished, with no unsafe step.
pub fn Session.is_clean_pass(self) -> Bool {
  claim result
    == (are_all_safe(@tally.verdicts) and end_with_done(@tally.verdicts) and not @has_shrunk)

  @status == :finished and @tally.first_mistake is none and not @has_shrunk
}

pub spec fn Session.can_still_pass(self) -> Bool {
  @tally.first_mistake is none and not @has_shrunk
}

pub fn Session.opening(self) -> Text {
  not_kept: Mistake? = if @choice.scale is :small(some(mistake)) and not @has_room_for(mistake) {
    mistake
  } else {
    none
  }

  replies.opening(@choice, not_kept, @desk.evidence())
}

// Whether a fresh sitting has room for the mistake, before the worked solution's outage or after
// it.
fn Session.has_room_for(self, mistake: Mistake) -> Bool {
  mistakes.invites(@desk.database, mistake)
    or (tutor.interruption(@desk.database, @choice.outage) is some(interruption)
      and mistakes.invites(interruption.left, mistake))
}

// A sitting that has ended takes no more lines.
pub fn Session.respond(edit self, line: Str) -> Text {
  // Each step that's typed is judged once. Nothing else touches the verdicts or the disk, but for a
  // shrink, which starts again and rules out a pass.
  claim match request.parse(line) {
    _ if old @status != :playing => identical(self, old self)
    some(:step(step)) => has_judged(old self, self, step)
    some(:shrink) =>
      has_same_work(old self, self) or (@has_shrunk and is_shrunk_from(self, old self))
    else => has_same_work(old self, self)
  }

  claim if @can_still_pass() {
    (old self).can_still_pass() and safety.try_step never returned false
  }

  claim if @status == :finished and old @status == :playing {
    safety.try_step(step: :done) returned true
  }

  claim if @tally.unsafe_decisions > old @tally.unsafe_decisions { result.starts_with("UNSAFE: ") }
  claim if @status == :finished and old @status == :playing { result.starts_with("Recovered. ") }
  claim if @cut_short is not none and old @cut_short is none {
    result.starts_with(replies.power_failed)
  }

  // Nobody finishes unwarned with a database that a new write and a crash would spoil.
  claim if @status == :finished and old @status == :playing {
    textbook.is_settled(@desk.database.log) or result.ends_with(replies.by_the_book)
  }

  // No row vanishes while the student works.
  claim every transaction in @desk.left_out { (old @desk.left_out).has(transaction) }

  if @status != :playing { return "" }
  asked = request.parse(line) else return replies.not_understood
  match asked {
    :step(step) => return @decide(step)
    :show => return @desk.evidence()
    :hex => return view.hex_dump(@desk.database)
    :page_bytes(number) => return view.page_bytes(@desk.database, number)
    :record_bytes(lsn) => return replies.record_bytes(@desk.database, lsn)
    :hint => return @hint()
    :shrink => return @shrink()
    :help => return replies.help_page
    :quit => @status = :quit
    :nothing => {}
  }

  ""
}

spec fn has_same_work(before: Session, after: Session) -> Bool {
  after.choice == before.choice
    and after.desk.database == before.desk.database
    and after.desk.skips == before.desk.skips
    and after.tally.verdicts == before.tally.verdicts
    and after.tally.first_mistake == before.tally.first_mistake
    and after.cut_short == before.cut_short
    and after.has_shrunk == before.has_shrunk
}

// The judge's verdict is added to the others, unless the step was a slip of the finger. A refused
// step changes neither the disk nor the skips, and an accepted one leaves them as the judge does,
// unless the outage cuts it short.
spec fn has_judged(before: Session, after: Session, step: Step) -> Bool {
  if not safety.applies(before.desk.database, step) { return has_same_work(before, after) }
  cut_short = outage.write_cut_short(before.choice.outage, before.tally.writes, step)
  if safety.is_safe(before.desk.database, step, before.desk.skips) returns is_safe {
    after.tally.verdicts == before.tally.verdicts + [Verdict { step, is_safe }]
      and after.choice == before.choice
      and after.has_shrunk == before.has_shrunk
      and (is_safe
        or (after.desk.database == before.desk.database and after.desk.skips == before.desk.skips))
      and if is_safe and cut_short is some(write) {
        is_as_outage_left_it(before, after, step, write)
      } else {
        after.cut_short == before.cut_short and is_as_judge_left_it(before, after, step)
      }
  }
}

spec fn is_as_outage_left_it(before: Session, after: Session, step: Step, write: Write) -> Bool {
  before.cut_short is none
    and after.cut_short == write
    and after.desk.skips.is_empty()
    and after.desk.marks.is_empty()
    and if outage.disk_left(before.desk.database, step, write) returns left {
      after.desk.database == left
    }
}

spec fn is_as_judge_left_it(before: Session, after: Session, step: Step) -> Bool {
  var database = copy before.desk.database, skips = copy before.desk.skips
  _ = safety.try_step(edit database, edit skips, step)
  after.desk.database == database and after.desk.skips == skips
}

pub fn Session.closing(self) -> Text {
  if @status == :finished and @choice.outage is not none and @cut_short is none {
    return replies.outage_never_came(@tally.writes) + @report()
  }

  @report()
}

fn Session.report(self) -> Text {
  is_finished = @status == :finished
  if @tally.first_mistake is some(first) {
    smaller = @smaller()?.choice
    return replies.closing_after_mistake(
      is_finished, @tally.unsafe_decisions, first, @choice, smaller,
    )
  }

  if not is_finished { return replies.unfinished_closing(@choice) }
  replies.clean_closing(@hints, if @choice.scale is :small(_) { @offer(:full) } else { none })
}

// This exercise at another scale. An outage that has struck moves to where the student will meet it
// again, and any other is dropped.
fn Session.offer(self, scale: Scale) -> Choice {
  offered = Choice { ..@choice, scale, outage: none }
  sort = @cut_short else return offered
  Choice { ..offered, outage: outage.first_write(offered.crashed_disk(), sort) }
}

// A fresh sitting at this exercise's trap and the student's first mistake, if its log is shorter.
fn Session.smaller(self) -> Session? {
  claim if result is some(smaller) { is_shrunk_from(smaller, self) }

  smaller = Session(@offer(:small(@tally.first_mistake?.mistake)))
  if smaller.desk.database.log.size < @choice.crashed_disk().log.size { smaller } else { none }
}

// It's a fresh sitting at the same trap and seed, which keeps the first mistake and has a shorter
// log. It has no outage unless one has struck.
spec fn is_shrunk_from(smaller: Session, larger: Session) -> Bool {
  smaller.choice.trap == larger.choice.trap
    and smaller.choice.seed == larger.choice.seed
    and smaller.choice.scale == :small(larger.tally.first_mistake?.mistake)
    and (smaller.choice.outage is none or larger.cut_short is not none)
    and smaller.tally.verdicts.is_empty()
    and smaller.desk.skips.is_empty()
    and larger.choice.trap.is_in(smaller.desk.database)
    and if larger.choice.crashed_disk() returns crashed {
      smaller.desk.database.log.size < crashed.log.size
    }
}

fn Session.shrink(edit self) -> Text {
  // It either shrinks, or changes nothing and speaks only for its own search, which may have missed
  // a shorter exercise.
  claim (@has_shrunk and is_shrunk_from(self, old self))
    or (identical(self, old self) and result == "I can't shrink this exercise any further.\n")

  smaller = @smaller() else return replies.cannot_shrink
  mistake = @tally.first_mistake?.mistake
  kept = if mistake is some(made) and smaller.has_room_for(made) { mistake } else { none }
  self = Session { ..smaller, has_shrunk: true }
  replies.shrunk(@desk.database.log.size, kept) + @opening()
}

fn Session.hint(edit self) -> Text {
  @hints += 1
  replies.hint(tutor.hint(@desk.database))
}

fn Session.decide(edit self, step: Step) -> Text {
  proved require @status == :playing
  claim has_judged(old self, self, step)
  claim every transaction in @desk.left_out { (old @desk.left_out).has(transaction) }

  // The first mistake is named from the disk that it was made on, and is never replaced.
  claim if @tally.first_mistake is some(first) {
    old @tally.first_mistake == first
      or (old @tally.first_mistake is none
        and mistakes.faults(old @desk.database, step, old @desk.skips).first()?.mistake
          == first.mistake)
  }

  // The reply says so when the step is cut short, when it's refused, and when it ends the sitting.
  claim if @cut_short != old @cut_short { result.starts_with(replies.power_failed) }
  claim if @tally.unsafe_decisions > old @tally.unsafe_decisions { result.starts_with("UNSAFE: ") }
  claim if @status == :finished { result.starts_with("Recovered. ") }
  claim if @status == :finished {
    textbook.is_settled(@desk.database.log) or result.ends_with(replies.by_the_book)
  }

  if not safety.applies(@desk.database, step) { return replies.slip(@desk.database, step) }

  cut_short = outage.write_cut_short(@choice.outage, @tally.writes, step)
  next = @desk.after(step, cut_short) else return @refuse(step)
  before = replace(edit @desk, next)
  @tally.record(step)
  if cut_short is not none {
    @cut_short = cut_short
    return replies.cut_short(@desk)
  }

  if step == :done { @status = :finished }
  replies.accepted(before, step, @desk)
}

fn Session.refuse(edit self, step: Step) -> Text {
  proved require @status == :playing

  explanation = refusal.explained(@desk.database, step, @desk.skips)
  @tally.record(step, explanation.mistake)
  replies.refused(step, explanation)
}
