import server/scenarios { main_host }
import ./center { code_of, connect, with_running_exam }
import ./sitting { Event, History, Sitting }

test "no reply in a whole exam depends on anyone's code, or on another's answers" (seed: u32) {
  history = History(seed)
  var one = Sitting(history.policy), other = Sitting(history.policy)  // Each draws its own codes.
  for event in history.events {
    twin: Event = if event is :answer(:asha, subject, _) {
      :answer(:asha, subject, "secret")
    } else {
      event
    }

    (reply, other_reply) = (one.play(event), other.play(twin))
    if event is not :answer(:asha, _, _) | :list_answers(:asha, _) { expect reply == other_reply }
  }
}

test "a refused sign-in doesn't say whether the student exists, or the code was close"
    with scenarios {
  with_running_exam(() => {
    close = "{code_of("asha").first_bytes(7)}0"
    main_host().set_disk_fault(each(:ok, :full))
    for guess in ["asha {close}", "asha 00000000", "zoya {close}"] {
      var stranger = connect()
      asked = Clock.monotonic()
      expect stranger.ask("SIGNIN {guess} pc") == "ERR denied"
      expect (Clock.monotonic() - asked).round_down(100ms) == 1s
    }
  })
}
