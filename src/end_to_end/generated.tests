// Compares the whole command with the model, on generated sessions.
import ./command { Run, printed, refused, tally }
import ./model { Event, Ruling, Session }
import ./sheets { Layout, Sheet }

data Files { history: Sheet, lists: Sheet }

fn write_files(session: Session, events: [Event], layouts: [Layout; 2]) -> Files {
  changes = events.map(event => session.history_row(event))
  Files {
    history: layouts[0].write(["date", "change", "seat", "holder", "into"], changes),
    lists: layouts[1].write(["division", "date", "seat", "member", "vote"], session.vote_rows()),
  }
}

fn write_rulings(session: Session, given: [Ruling], files: Files, layout: Layout) -> Sheet {
  rows = given.map(ruling => session.ruling_row(ruling, files.lists.lines))
  layout.write(["division", "line", "ruling", "seat", "member", "reason"], rows)
}

fn tally_session(session: Session, files: Files, rulings: Sheet? = none) -> Run {
  width = session.name_width.map(columns => "{columns}")
  tally(files.history.text, files.lists.text, rulings?.text, width)
}

// Expects `run` to meet each refusal that the model foresees, and renames the lookalike that causes
// it. Returns a session that ends in a tally, and its files.
fn mend_refusals(
  drawn: Session,
  layouts: [Layout; 2],
  run: fn(Session, Files) -> Run,
) -> (Session, Files) {
  var session = copy drawn
  loop {
    files = write_files(session, session.possible_events(), layouts)
    (exit_code, message) = session.refusal(files.lists.lines) else return (session, files)
    expect run(session, files) == refused(exit_code, message)
    if exit_code == 1 { session.division_twist = :capitals } else { session.seat_twist = :capitals }
  }
}

test "a session prints what the model says, however its files are written" (
  drawn: Session,
  layouts: [Layout; 2],
) {
  (session, files) =
    mend_refusals(drawn, layouts, (unmended, its_files) => { tally_session(unmended, its_files) })

  expect tally_session(session, files) == printed(session.report(files.lists.lines))
}

test "rulings are refused or applied as the model says, however their file is written" (
  drawn: Session,
  proposed: List<Ruling>,
  layouts: [Layout; 2],
  layout: Layout,
) {
  aimed = drawn.aim(proposed)
  (session, files) = mend_refusals(drawn, layouts, (unmended, its_files) => {
    tally_session(unmended, its_files, write_rulings(unmended, aimed, its_files, layout))
  })

  // Each ruling that's at fault is withdrawn, so that every session ends in a tally.
  var given = List<Ruling>()
  for ruling in aimed {
    given.push(ruling)
    if not session.is_last_at_fault(given) { continue }

    rulings = write_rulings(session, given, files, layout)
    expect tally_session(session, files, rulings)
      .is_refused(1, "rulings: line {rulings.lines[given.size - 1]}: ")
    _ = given.pop()
  }

  expect tally_session(session, files, write_rulings(session, given, files, layout))
    == printed(session.ruled_report(files.lists.lines, given))
}

test "a history is refused at its earliest impossible change" (
  session: Session,
  layouts: [Layout; 2],
) {
  events = session.all_events()
  files = write_files(session, events, layouts)
  run = tally_session(session, files)
  (_, impossible) = model.replay(events, 5)
  if impossible.first() is some(at) {
    expect run.is_refused(1, "history: line {files.history.lines[at]}: can't ")
  } else if session.refusal(files.lists.lines) is some((exit_code, message)) {
    expect run == refused(exit_code, message)
  } else {
    expect run.exit_code == 0
  }
}
