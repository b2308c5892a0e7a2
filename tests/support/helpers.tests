// Most tests use plain text for their answers.
import json
import wizard { Draft, Form, Part, Section, Status, Step, Wizard }

pub fn start(take parts: List<Part<Text>>) -> Wizard<Text> { Wizard.new(Form.new(parts)) }

pub fn plain(id: Str) -> Part<Text> { :step(Step { id }) }

// Gives each answer to whichever step is current.
pub fn fill(edit session: Wizard<Text>, answers: [Str]) {
  for answer in answers {
    page = session.current() else panic("there's no step left for \"{answer}\"")
    session.answer(page.key, answer)
  }
}

// Saves a session as JSON, and carries on from that under a form.
pub fn reloaded(session: Wizard<Text>, take form: Form<Text>) -> Wizard<Text> {
  Wizard.resume(form, json.decode<Draft<Text>>(json.encode(session.draft())))
}

pub fn place(session: Wizard<Text>) -> Text {
  if session.current() is some(page) { "{page.key}" } else { "review" }
}

pub fn route(session: Wizard<Text>) -> Text { session.route().map(page => "{page.key}").join(" ") }

pub fn reachable(session: Wizard<Text>) -> Text {
  session.reachable().map(page => "{page.key}").join(" ")
}

pub fn finished(session: Wizard<Text>) -> Text {
  session.finish().by_key.map((key, answer) => "{key}={answer}").join(" ")
}

pub fn set_aside(session: Wizard<Text>) -> Text {
  session.set_aside().map(key => "{key}").join(" ")
}

pub fn status(session: Wizard<Text>, name: Str) -> Status<Text> {
  page =
    session.route().first_where(page => "{page.key}" == name) else panic("{name} is off the route")
  page.status
}

pub fn words(answer: Text) -> List<Text> { answer.words().map(word => "{word}") }

// A step whose answer lists its items' ids, with spaces between them.
pub fn list(id: Str) -> Part<Text> { :step(Step { id, items: words }) }

pub fn repeat(list_id: Str, take parts: List<Part<Text>>) -> Part<Text> {
  :section(Section { for_each: list_id, parts })
}
