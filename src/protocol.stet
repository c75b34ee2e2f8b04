// The lines that a terminal sends and receives. README.md describes them.
import ./plan { Name }

// The first line of every connection.
pub data SignIn { student: Name, code: Text, terminal: Name }

pub type Request = check_in

pub table Refusal | ends_connection: Bool {
  bad_request     | true
  denied          | true
  replaced        | true
  not_saved       | false
}

pub type Reply = ok(Text) | refused(Refusal)

pub fn Reply.line(self) -> Text {
  match self {
    :ok(text) => "OK {text}\n"
    :refused(refusal) => "ERR {refusal.name}\n"
  }
}

pub fn parse_sign_in(line: [u8]) -> SignIn? {
  ["SIGNIN", student, code, terminal] = (try line.utf8()).words().list() else return none
  SignIn {
    student: try Name.of(student),
    code: code.upper_ascii(),
    terminal: try Name.of(terminal),
  }
}

pub fn parse_request(line: [u8]) -> Request? {
  match (try line.utf8()).words().list() {
    ["CHECKIN"] => :check_in
    else => none
  }
}
