// Proves that no reply to a student depends on another student's answers. Nothing calls this code.
import ./protocol { Choice, Request }
import ./state { AnswerKey, Answers, SeatKey, State, answers_in }
import ./student { Session }
import ./timeline { Reading }

// Giving or changing someone else's answer makes no difference to the reply to any request. Nor
// does it reach the seats or the exams, where a later reply could find it.
pub fn others_answer_changes_no_reply(
  edit state: State,
  session: Session,
  request: Request,
  reading: Reading,
  hidden: AnswerKey,
  choice: Choice,
) -> ProofOnly<Bool> fails nothing {
  claim result

  if (hidden.0, hidden.1) == session.key { return proof_only(true) }
  var changed = copy state

  // allow(lost-edit): this copy is only for comparing.
  changed.answers.put(hidden, choice)
  prove every section: Size {
    identical(
      answers_in(state.answers, session.key, section),
      answers_in(changed.answers, session.key, section),
    )
  } by {
    same_answers(state.answers, changed.answers, session.key, section)
  }

  prove session.is_replaced(state) == session.is_replaced(changed)
  reply = student.respond(edit state, session, request, reading)
  other_reply = student.respond(edit changed, session, request, reading)
  prove identical(state.seats, changed.seats) and identical(state.exams, changed.exams)
  prove if request is :check_in { reply == other_reply }
  prove if request is :submit(_) { reply == other_reply }
  prove if request is :answer(_, _, _) { reply == other_reply }
  prove if request is :list_answers(_) { reply == other_reply }
  proof_only(
    reply == other_reply
      and identical(state.seats, changed.seats)
      and identical(state.exams, changed.exams)
  )
}

proof fn same_answers(a: Answers, b: Answers, seat: SeatKey, section: Size) {
  require every key: AnswerKey { (key.0, key.1) != seat or a.row(key) == b.row(key) }

  claim identical(answers_in(a, seat, section), answers_in(b, seat, section))

  same_members_sorted(
    answers_in(a, seat, section),
    answers_in(b, seat, section),
    (x, y) => x.0 < y.0,
  )
}
