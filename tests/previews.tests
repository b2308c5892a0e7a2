import ./support/helpers { fill, start }
import ./support/household { currency, household, note, on_review, pay, people, rent, rents, told }

test "a preview lists the route's pages in order, and then those that would leave it" {
  session = on_review()
  expect told(session.preview_answer(people, "p2 p3"))
    == "people changed from p1 p2 to p2 p3, pay[p3] added, pay[p1] removed with 900"
  expect told(session.preview_answer(currency, "EUR"))
    == "currency changed from GBP to EUR, rent reopened, pay[p1] reopened, pay[p2] reopened"
  expect told(session.preview_skip(note)) == "note changed from hi to blank"
  expect session.preview_answer(currency, "GBP").is_empty()
}

test "a call can be previewed before the review has been seen" {
  var session = start(household())
  fill(edit session, ["GBP", "yes", "800"])
  expect session.changes().is_empty()
  expect told(session.preview_answer(rents, "no"))
    == "rents changed from yes to no, rent removed with 800"
  expect told(session.preview_answer(note, "hi")) == "note changed from blank to hi"
  expect session.preview_skip(note).is_empty()
}

test "a preview is refused just as its call would be" {
  var session = start(household())
  fill(edit session, ["GBP", "yes", "800"])
  expect session.preview_answer(rent, "-5") fails :invalid(_, "it's negative")
  expect session.preview_skip(rent) fails :not_optional(_)
  expect session.preview_answer(pay("p1"), "900") fails :not_on_route(_)

  in_pounds = session.route()[2].record()
  session.answer(currency, "EUR")
  expect session.preview_answer(rent, "950", in_pounds) fails :out_of_date(_, _)
  expect session.preview_skip(rent, in_pounds) fails :out_of_date(_, _)
  expect session.preview_skip(note) fails :unfinished(_)
}
