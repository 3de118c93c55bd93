// Reads a request from a line of text.

pub type Request = status

pub table BadLine | explanation: Str {
  unknown         | "there's no such command"
  usage           | "the command has the wrong arguments"
}

pub fn parse(line: [u8]) -> Request fails BadLine {
  text = (line.utf8() else fail BadLine.unknown).upper_ascii()
  match text.words().list() {
    ["STATUS"] => :status
    ["STATUS", ..] => fail BadLine.usage
    else => fail BadLine.unknown
  }
}
