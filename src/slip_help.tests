import server/scenarios
import ./center { supervise, with_exam }

test "it knows every option that `enter` takes" with scenarios {
  with_exam(() => {
    help = supervise("enter --help")
    listed = help.lines().filter(line => line.trim().starts_with("-"))
    expect listed.map(line => line.trim().cut(' ').0) == value_options + ["-h,"]
  })
}
