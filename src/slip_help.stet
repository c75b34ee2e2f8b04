// Tells a call for help from a slip that has -h or --help among its words. The help would exit with
// 0, and a script would take the slip for saved.
//
// `cli.read` stops at the first -h, and `cli.parse` can't read a type that names files. So neither
// can say whether any words come after it, and this has to find the operands itself.

// The other options that `enter` takes, each of which has a value. A test compares this with its
// help. One with no value would need `is_option` and `is_value` to tell it apart.
const value_options: [Str] = ["--control"]

pub fn is_mixed_with_slip(words: [Text]) -> Bool {
  dashes = words.find("--") else words.size
  words[..dashes].any(word => is_help(word))
    and find_command(words) is some(command)
    and words[command] == "enter"
    and any at in command + 1..words.size { at > dashes or is_operand(words, at) }
}

fn find_command(words: [Text]) -> Int? {
  for at, word in words {
    if not word.starts_with("-") and not is_value(words, at) { return at }
  }

  none
}

// A choice can start with a dash, so any word that isn't a known option may be one.
fn is_operand(words: [Text], at: Int) -> Bool {
  not is_option(words[at]) and not is_value(words, at)
}

fn is_option(word: Str) -> Bool {
  is_help(word) or word == "--" or value_options.has(word.cut('=').0)
}

fn is_value(words: [Text], at: Int) -> Bool { at > 0 and value_options.has(words[at - 1]) }

fn is_help(word: Str) -> Bool { word is "-h" | "--help" }
