import wizard { FormError, Refusal, StepKey }

fn refusal_text(refusal: Refusal) -> Text { "{refusal}" }

test refusal_text {
  :not_on_route(StepKey("pay", ["ann", "acme"])) => "pay[ann][acme] isn't on the route"
  :unfinished(StepKey("pay"))                    => "pay has to be finished first"
  :nothing_to_confirm(StepKey("pay"))            => "pay has no answer to confirm"
  :not_optional(StepKey("pay"))                  => "pay can't be skipped"
  :invalid(StepKey("pay"), "it's too low")       => "the answer to pay isn't valid: it's too low"
  :nothing_to_cancel                             => "there's no change to cancel"
  :list_out_of_date                              => "the list of changes is out of date"
}

test "a page that's out of date names each dependency that differs" {
  expect refusal_text(:out_of_date(StepKey("pay", ["p1"]), [StepKey("currency")]))
    == "the page for pay[p1] is out of date: currency changed after it was shown"
  expect refusal_text(:out_of_date(StepKey("total"), [StepKey("pay", ["p1"]), StepKey("rent")]))
    == "the page for total is out of date: pay[p1], rent changed after it was shown"
}

test "a page that's out of date says if its own answer differs" {
  expect refusal_text(:out_of_date(StepKey("rent"), [StepKey("rent")]))
    == "the page for rent is out of date: its own answer changed after it was shown"
}

test "a page that's out of date says if it was about something else" {
  expect refusal_text(:out_of_date(StepKey("age", ["1"]), []))
    == "the page for age[1] is out of date: it asked about something else"
}

fn mistake_text(mistake: FormError) -> Text { "{mistake}" }

test mistake_text {
  :duplicate_step("a")       => `the step "a" is declared twice`
  :not_declared_earlier("a") => `the step "a" isn't declared before the part that refers to it`
  :not_a_list("a")           => `a section repeats over "a", which has no items`
  :list_out_of_scope("a")    => `a section repeats over "a" outside the sections that repeat "a"`
  :list_inside_itself("a")   => `a section repeats over "a" inside another that does`
}
