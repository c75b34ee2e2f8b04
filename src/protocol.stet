// The lines that a terminal sends and receives. README.md describes them.
import ./plan { Name, Question }

// The first line of every connection.
pub data SignIn { student: Name, code: Text, terminal: Name }

// An option such as B, or a number. An empty one takes back an earlier answer.
pub type Choice = Text where it.size <= 256 and it.bytes.all(c => c is '!'..='~')

pub type Request =
  | check_in
  | answer(section: Name, question: Question, choice: Choice)
  | list_answers(section: Name)
  | submit(section: Name)

pub table Refusal  | ends_connection: Bool {
  bad_request      | true
  denied           | true
  replaced         | true
  try_again        | false
  no_such_section  | false
  no_such_question | false
  not_open_yet     | false
  closed           | false
}

pub type Reply = ok(Text) | refused(Refusal)

pub fn Reply.line(self) -> Text {
  match self {
    :ok(text) => "OK {text}\n"
    :refused(refusal) => "ERR {refusal.name}\n"
  }
}

pub fn parse_sign_in(line: [u8]) -> SignIn? {
  ["SIGNIN", student, code, terminal] = (try line.utf8()).words().list() else return none
  SignIn {
    student: try Name.of(student),
    code: code.upper_ascii(),
    terminal: try Name.of(terminal),
  }
}

pub fn parse_request(line: [u8]) -> Request? {
  match (try line.utf8()).words().list() {
    ["CHECKIN"] => :check_in
    ["ANSWER", section, question, choice] => parse_answer(section, question, choice)
    ["CLEAR", section, question] => parse_answer(section, question, "")
    ["ANSWERS", section] => :list_answers(try Name.of(section))
    ["SUBMIT", section] => :submit(try Name.of(section))
    else => none
  }
}

fn parse_answer(section: Str, question: Str, choice: Str) -> Request? {
  :answer(
    try Name.of(section),
    try Question.of(try question.parse_digits(10)),
    try Choice.of(choice),
  )
}
