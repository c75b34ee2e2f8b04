import ./sitting { Event, History, Sitting, Subject, Who }

type FewSeconds = Int where 0 <= it <= 30

test "at any moment, extra time is judged as if the student had just checked in" (
  seed: u32,
  who: Who,
  subject: Subject,
  seconds: FewSeconds,
) {
  history = History(seed)
  order: Event = :extra(who, subject, seconds)
  var sitting = Sitting(history.policy)
  for event in history.events {
    _ = sitting.play(event)
    if event is not :pass(_) { continue }
    var unheard = copy sitting, heard = copy sitting
    _ = heard.play(:sign_in(who))
    for step in [order, :sign_in(who)] { expect unheard.play(step) == heard.play(step) }
    expect unheard.seat(who.name).clock == heard.seat(who.name).clock
  }
}

test "entered answers make no difference to anyone's clock or connection, then or later" (
  seed: u32,
) {
  history = History.with_slips(seed)
  var with_slips = Sitting(history.policy)
  var without = copy with_slips
  for event in history.events {
    _ = with_slips.play(event)
    if event is not :enter(_, _, _) { _ = without.play(event) }
    for who in Who.all { expect with_slips.seat(who.name) == without.seat(who.name) }
  }
}

test "the final ledger has the student in that section at the time of each entry" (seed: u32) {
  history = History.with_slips(seed)
  var sitting = Sitting(history.policy)
  for event in history.events { _ = sitting.play(event) }
  for who in Who.all {
    ledger = sitting.seat(who.name).clock.ledger
    for answer in sitting.state.entered_for(("mock", who.name)) {
      stage = 2 * answer.section  // There's a break between the two.
      opened = ledger.sum(entry => if entry.stage < stage or entry.use is :waiting {
        entry.seconds
      } else {
        0
      })

      closed = ledger.sum(entry => if entry.stage <= stage { entry.seconds } else { 0 })

      // A section can be submitted, or the exam ended, in the second of an entry.
      expect opened <= answer.at <= closed
    }
  }
}

test "a refusal says nothing of a student's time that their report doesn't" (
  seed: u32,
  who: Who,
  subject: Subject,
  seconds: FewSeconds,
) {
  history = History.with_declarations(seed)
  var sitting = Sitting(history.policy)
  for event in history.events {
    _ = sitting.play(event)
    if event is not :pass(_) { continue }
    seat = sitting.seat(who.name)
    (standing, used) = (seat.standing(Int(subject)), seat.clock.stages[2 * Int(subject)].used)
    for order in [Event.enter(who, subject, "A"), :extra(who, subject, seconds)] {
      var tried = copy sitting
      if tried.play(order) != "refused" { continue }
      why = tried.last_refusal
      expect (why.contains("closed") or why.contains("run out")) == (standing is :closed)
      if why.contains("already used") { expect used >= 60 + seconds }
      if standing is :open and not why.contains("already used") { expect why.contains("try again") }
      if standing is :closed { expect not why.contains("try again") }
    }
  }
}
