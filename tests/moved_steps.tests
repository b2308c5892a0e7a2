// A later form moves a step to another list, whose items have the same ids.
import json
import random { Rng }
import wizard { Form, Part, Status, Step, StepKey, Wizard }
import ./support/ages {
  adult_of_17, age, ages_of, eligibility_of, eligible, expect_child_of_17_to_mark,
}
import ./support/apps { App, Reply, Storage }
import ./support/helpers { fill, list, place, plain, reloaded, repeat, status }

fn mileage(outer: Str, inner: Str) -> Form<Text> {
  Form.new([list("cars"), list("people"), repeat(outer, [repeat(inner, [plain("miles")])])])
}

test "a step that moves to another list doesn't give an adult's answer to a child" {
  var session = Wizard.new(ages_of("adults"))
  fill(edit session, ["1", "1", "40"])
  session = reloaded(session, ages_of("children"))
  expect place(session) == "age[1]" and status(session, "age[1]") == :unanswered

  // Both answers are kept.
  fill(edit session, ["9"])
  session = reloaded(session, ages_of("adults"))
  expect status(session, "age[1]") == :answered("40")
  expect status(reloaded(session, ages_of("children")), "age[1]") == :answered("9")
}

test "nesting two sections the other way round doesn't swap people's answers" {
  var session = Wizard.new(mileage("cars", "people"))
  fill(edit session, ["1 2", "1 2", "0", "9000", "50", "0"])
  session = reloaded(session, mileage("people", "cars"))
  expect status(session, "miles[1][2]") == :unanswered and not session.can_finish()
}

test "the answer to a step that moved is erased, though a page on the route has its key" {
  var session = Wizard.new(ages_of("adults"))
  fill(edit session, ["1", "1", "forty"])
  session = Wizard.resume(ages_of("children"), session.draft())
  fill(edit session, ["nine"])
  session.erase_taken_back()
  saved = json.encode(session.draft())
  expect saved.contains("nine") and not saved.contains("forty")
  expect status(Wizard.resume(ages_of("adults"), session.draft()), "age[1]") == :unanswered
}

test "a reply about an adult isn't taken as a child's" {
  var app = App(eligibility_of("adults"), ["1", "1"])
  tab = app.draw(age)
  app.change_form(eligibility_of("children"))
  for reply in [Reply.answer("40"), :confirm, :skip] {
    expect app.send(tab, reply) == :out_of_date(age, [])
  }

  expect app.session().preview_answer(age, "40", tab.shown) fails :out_of_date(_, _)
  expect status(app.kept, "age[1]") == :unanswered

  app.change_form(eligibility_of("adults"))
  expect app.send(tab, :answer("40")) is none
}

test "a reply about an adult isn't a double click on a child's equal answer" {
  var app = App(eligibility_of("adults"), ["1", "1", "17"])
  tab = app.draw(age)
  app.change_form(eligibility_of("children"))
  app.set(age, "17")
  expect app.send(tab, each(Reply.answer("17"), :confirm)) == :out_of_date(age, [])
}

test "a reply is refused once its lists are nested the other way round" {
  var app = App(mileage("cars", "people"), ["1", "1"])
  tab = app.draw(StepKey("miles", ["1", "1"]))
  app.change_form(mileage("people", "cars"))
  expect app.send(tab, :answer("9000")) == :out_of_date(tab.key, [])
}

test "a reply about an adult is off the route if no child has that id" {
  var app = App(eligibility_of("adults"), ["1", "2"])
  tab = app.draw(age)
  app.change_form(eligibility_of("children"))
  expect app.send(tab, :answer("40")) == :not_on_route(age)
}

test "an answer about an adult doesn't stand for a child with the same id and age" {
  var app = adult_of_17()
  tab = app.draw(eligible)
  expect_child_of_17_to_mark(edit app)
  expect app.send(tab, each(Reply.confirm, :answer("yes"))) == :out_of_date(eligible, [age])

  app.change_form(eligibility_of("adults"))
  expect status(app.session(), "eligible") == :answered("yes")
  expect app.send(tab, :confirm) is none
}

test "erasing keeps the mark on an answer that was about an adult, and not the adult's age" {
  var app = adult_of_17()
  expect_child_of_17_to_mark(edit app)
  app.session().erase_taken_back()
  expect status(app.session(), "eligible") == :needs_confirmation("yes", [age])
  expect json.encode(app.kept.draft()).count("17") == 1

  expect app.send(app.draw(eligible), :confirm) is none
  expect place(app.session()) == "review"
}

test "an answer that's confirmed about a child doesn't stand for the adult, unless cancelled" {
  var app = adult_of_17()
  expect_child_of_17_to_mark(edit app)
  app.session().confirm(eligible)
  expect status(Wizard.resume(eligibility_of("adults"), app.session().draft()), "eligible")
    == :needs_confirmation("yes", [age])

  app.session().cancel()
  app.change_form(eligibility_of("adults"))
  expect status(app.session(), "eligible") == :answered("yes")
}

fn ages_and_note(list_id: Str) -> Form<Text> {
  ages_of(list_id, then: [:step(Step { id: "note", depends_on: ["age"], is_required: false })])
}

test "a reply about an adult is refused as past an unfinished step before it's out of date" {
  var app = App(ages_and_note("adults"), ["1", "2 1"])
  tab = app.draw(age)
  app.change_form(ages_and_note("children"))
  expect app.send(tab, :answer("40")) == :unfinished(StepKey("age", ["2"]))
  app.set(StepKey("age", ["2"]), "9")
  expect app.send(tab, :answer("40")) == :out_of_date(age, [])
}

test "a skip about an adult doesn't stand for a child with the same id and age" {
  var app = App(ages_and_note("adults"), ["1", "1", "17"])
  app.session().skip(StepKey("note"))
  app.change_form(ages_and_note("children"))
  app.session().answer(age, "17")
  expect place(app.kept) == "note" and status(app.kept, "note") == :unanswered
  app.change_form(ages_and_note("adults"))
  expect status(app.kept, "note") == :skipped
}

const list_ids: List<Text> = ["adults", "children", "cars"]
const item_ids: List<Text> = ["1", "2", "1 2", "2 1"]

// A version of the form: each step that it has, with the lists around it, outermost first.
type Layout = Map<Text, List<Text>>

// Resumes one draft under many forms, which repeat the same steps over different lists. The lists
// all use the same ids, and each answer says whom it's about.
test "a page has just what was entered about its own items, however the form changes" (seed: u64) {
  var rng = random.new(seed), entered = Map<Text, Status<Text>>()
  var draft = Wizard.new(Form<Text>.new([])).draft()
  for _ in 0..12 {
    layout = random_layout(edit rng)
    storage: Storage = if rng.below(2) == 0 { :as_json } else { :as_bytes }
    var session = Wizard.resume(form_for(layout), storage.round_trip(draft))
    for id in list_ids {
      session.answer(StepKey(id), item_ids[rng.below(item_ids.size)])
    }

    for page in copy session.route()[list_ids.size..] {
      topic = topic_of(page.key, layout)
      expect page.status == (entered.get(topic) else :unanswered)
      if rng.below(4) == 0 {
        session.skip(page.key)
        entered[topic] = :skipped
      } else {
        session.answer(page.key, topic)
        entered[topic] = :answered(topic)
      }
    }

    draft = session.draft()
  }
}

fn random_layout(edit rng: Rng) -> Layout {
  var layout = Layout()
  for step in ["name", "age"] {
    if rng.below(5) == 0 { continue }
    var lists = copy list_ids
    rng.shuffle(edit lists)
    lists.truncate(rng.below(3))
    layout[step] = lists
  }

  layout
}

fn form_for(layout: Layout) -> Form<Text> {
  var parts = list_ids.map(id => list(id))
  for id, lists in layout {
    var part = Part<Text>.step(Step { id, is_required: false })
    for around in reverse lists { part = repeat(around, [part]) }
    parts.push(part)
  }

  Form.new(parts)
}

// Such as "age of adults 2 of cars 1".
fn topic_of(key: StepKey, layout: Layout) -> Text {
  var topic = copy key.step
  for at, id in layout[key.step] { topic.add(" of {id} {key.items[at]}") }
  topic
}
