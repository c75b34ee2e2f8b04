import ./sitting { Event, History, Sitting, Subject, Who }

type FewSeconds = Int where 0 <= it <= 30

test "at any moment, extra time is judged as if the student had just checked in" (
  seed: u32,
  who: Who,
  subject: Subject,
  seconds: FewSeconds,
) {
  history = History(seed)
  order: Event = :extra(who, subject, seconds)
  var sitting = Sitting(history.policy)
  for event in history.events {
    _ = sitting.play(event)
    if event is not :pass(_) { continue }
    var unheard = copy sitting, heard = copy sitting
    _ = heard.play(:sign_in(who))
    for step in [order, :sign_in(who)] { expect unheard.play(step) == heard.play(step) }
    expect unheard.seat(who).clock == heard.seat(who).clock
  }
}
