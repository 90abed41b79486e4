// Gives a session lines of text, so that a test can read its answers as a user would.
import ../commands
import ../session { Session }

// Runs each line, and returns what the last one answered.
pub fn say(edit session: Session, lines: Str) -> Text {
  var answer = ""
  for line in lines.lines() {
    command = commands.parse(line) else continue
    answer = ""
    if command.is_change() {
      session.change(command)
    } else {
      answer = session.ask([command])[0].text()
    }
  }

  answer
}

pub fn answer_to(lines: Str) -> Text {
  var session = Session.new(false)
  say(edit session, lines)
}
