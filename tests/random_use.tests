import json
import random { Rng }
import wizard { Difference, Draft, Form, Page, PageRecord, Progress, Refusal, StepKey, Wizard }
import ./support/helpers { route, start }
import ./support/model { Action, Model, Sheet, State, by_key, compare, obstacle }
import ./support/random_forms { random_answer, random_parts, revised, versions_with_moves }
import ./support/samples { without_basis_lists }

type Outcome = taken | at_first_page | refused(Refusal)
type Preview = listed(List<Difference<Text>>) | refused(Refusal)

// A page that was drawn earlier, as the wizard and the model each had it.
type Tab { page: Page<Text>, sheet: Sheet }

test "a wizard agrees with the model, whatever is done to it" (seed: u64) {
  parts = random_parts(seed)
  var rng = random.new(~seed), session = start(parts), model = Model { parts }
  for _ in 0..80 { act_on_both(edit rng, edit session, edit model) }
}

test "a wizard agrees with the model when it's resumed under a changed form" (seed: u64) {
  var parts = random_parts(seed)
  var rng = random.new(~seed), session = start(parts), model = Model { parts }
  for _ in 0..5 {
    for _ in 0..20 { act_on_both(edit rng, edit session, edit model) }

    // An unrelated form uses the same ids, so its steps get answers that were meant for others.
    parts = if rng.below(4) == 0 {
      random_parts(u64(rng.below(1 << 60)))
    } else {
      revised(edit rng, parts)
    }

    session = Wizard.resume(Form.new(parts), session.draft())
    model.change_form(parts)
    expect_same(session, model)
  }
}

test "a wizard agrees with the model when replies come from pages drawn earlier" (seed: u64) {
  var parts = random_parts(seed), tabs = List<Tab>()
  var rng = random.new(~seed), session = start(parts), model = Model { parts }
  for _ in 0..3 {
    for _ in 0..25 { act_with_tabs(edit rng, edit session, edit model, edit tabs) }

    // The tabs stay open while the form changes.
    parts = revised(edit rng, parts)
    session = Wizard.resume(Form.new(parts), session.draft())
    model.change_form(parts)
  }
}

test "a wizard agrees with the model when steps move to other lists" (seed: u64) {
  var rng = random.new(seed), tabs = List<Tab>()
  versions = versions_with_moves(edit rng, 6)
  var session = start(versions[0]), model = Model { parts: versions[0] }
  for parts in versions {
    session = Wizard.resume(Form.new(parts), session.draft())
    model.change_form(parts)
    expect_same(session, model)
    for _ in 0..12 { act_with_tabs(edit rng, edit session, edit model, edit tabs) }
  }
}

test "a wizard agrees with the model when it's cancelled from a list shown earlier" (seed: u64) {
  var parts = random_parts(seed)
  var rng = random.new(~seed), session = start(parts), model = Model { parts }
  for _ in 0..3 {
    for _ in 0..8 {
      shown = session.changes()
      for _ in 0..rng.below(3) { act_on_both(edit rng, edit session, edit model) }
      expect_same_outcome(edit session, edit model, :cancel(shown), none)
      for _ in 0..3 { act_on_both(edit rng, edit session, edit model) }
    }

    parts = revised(edit rng, parts)
    session = Wizard.resume(Form.new(parts), session.draft())
    model.change_form(parts)
  }
}

test "erasing changes nothing on the route, and does nothing more the next time" (seed: u64) {
  var parts = random_parts(seed)
  var rng = random.new(~seed), session = start(parts)
  for _ in 0..4 {
    for _ in 0..20 { _ = act(edit session, random_action(edit rng, session)) }
    if rng.below(2) == 0 {
      parts = revised(edit rng, parts)
      session = Wizard.resume(Form.new(parts), session.draft())
    }

    before = copy session
    session.erase_taken_back()
    expect route(session) == route(before) and session.progress() == before.progress()
    expect session.current()?.key == before.current()?.key and session.set_aside().is_empty()
    for at, page in session.route() {
      expect page == before.route()[at]
        or (page.status is :needs_confirmation(answer, _)
          and before.route()[at].status is :needs_confirmation(earlier, _)
          and answer == earlier)
    }

    once = json.encode(session.draft())
    session.erase_taken_back()
    expect json.encode(session.draft()) == once
  }
}

test "saving and resuming between calls makes no difference" (seed: u64) {
  form = Form.new(random_parts(seed))
  var rng = random.new(~seed), kept = Wizard.new(form), saved = json.encode(kept.draft())
  for _ in 0..40 {
    action = random_action(edit rng, kept)
    var resumed = Wizard.resume(form, json.decode<Draft<Text>>(saved))
    expect act(edit resumed, action) == act(edit kept, action)
    expect resumed.draft() == kept.draft() and resumed.route() == kept.route()
    saved = json.encode(resumed.draft())
  }
}

test "a draft that lacks its dependencies' lists gets them all back under its form" (seed: u64) {
  var rng = random.new(~seed)
  form =
    Form.new(if seed % 2 == 0 { random_parts(seed) } else { versions_with_moves(edit rng, 1)[0] })
  var session = Wizard.new(form)
  for _ in 0..40 {
    _ = act(edit session, random_action(edit rng, session))
    expect Wizard.resume(form, without_basis_lists(session)).draft() == session.draft()
  }
}

test "progress keeps its promises, however the remaining steps are answered" (seed: u64) {
  var rng = random.new(~seed), session = start(random_parts(seed))
  for _ in 0..4 {
    complete(edit rng, edit session)
    for _ in 0..5 { _ = act(edit session, random_action(edit rng, session)) }
  }
}

test "a draft of some other form can still be completed" (seed: u64, other_seed: u64) {
  var rng = random.new(~seed), session = start(random_parts(seed))
  for _ in 0..40 { _ = act(edit session, random_action(edit rng, session)) }
  session = Wizard.resume(Form.new(random_parts(other_seed)), session.draft())
  expect if session.current() is some(page) {
    session.reachable().has(page)
  } else {
    session.can_finish()
  }

  complete(edit rng, edit session)
}

// Does each step that isn't done, and holds every progress report on the way to what it said.
fn complete(edit rng: Rng, edit session: Wizard<Text>) {
  var reports = List<(Progress, Text)>()
  while session.route().find_where(page => not page.is_done()) is some(at) {
    key = session.route()[at].key
    expect session.progress().percent() < 100
    reports.push((session.progress(), route(session)))
    while act(edit session, random_entry(edit rng, key)) != :taken {}

    for (report, promised) in reports {
      match report.outlook {
        :settled => expect route(session) == promised and report.possible == 0
        :bounded => expect session.route().size <= report.expected()
        :open_ended => {}
      }
    }
  }

  expect session.progress().percent() == 100 and session.progress().outlook == :settled
  expect session.can_finish()
}

fn act_on_both(edit rng: Rng, edit session: Wizard<Text>, edit model: Model) {
  action = random_action(edit rng, session)
  expect_same_outcome(edit session, edit model, action, none)
}

// Also opens a page in a new tab, and replies from one of the tabs.
fn act_with_tabs(
  edit rng: Rng,
  edit session: Wizard<Text>,
  edit model: Model,
  edit tabs: List<Tab>,
) {
  act_on_both(edit rng, edit session, edit model)
  if rng.choice(model.sheets()) is some(sheet) {
    page = session.route().first_where(each => each.key == sheet.key) else panic("they agree")
    tabs.push(Tab { page, sheet })
  }

  if rng.choice(tabs) is some(tab) {
    expect_same_outcome(edit session, edit model, random_entry(edit rng, tab.page.key), tab)
  }
}

fn expect_same_outcome(
  edit session: Wizard<Text>,
  edit model: Model,
  action: Action,
  tab: read Tab?,
) {
  shown: PageRecord<Text>? = tab?.page.record()
  before = session.draft()
  sheets = model.sheets()
  foreseen = preview(session, action, shown)
  outcome = act(edit session, action, shown)
  expect outcome == act_on_model(edit model, action, tab?.sheet)
  expect outcome == :taken or session.draft() == before
  expect_same(session, model)
  match foreseen {
    some(:listed(list)) => expect outcome == :taken and list == compare(sheets, model.sheets())
    some(:refused(refusal)) => expect outcome == :refused(refusal)
    none => {}
  }
}

fn expect_same(session: Wizard<Text>, model: Model) {
  sheets = model.sheets()
  expect session.route().size == sheets.size
  for at, page in session.route() {
    expect page.key == sheets[at].key and state_of(page) == sheets[at].state
    expect page.answer() == sheets[at].answer and page.lists == sheets[at].topic().lists
    expect page.dependencies.by_key.entry_list() == by_key(sheets[at].inputs).by_key.entry_list()
    expect page.is_required == sheets[at].step.is_required
    expect (at < session.reachable().size) == (obstacle(sheets, at) is none)
  }

  expect session.current()?.key == sheets.get(model.position)?.key
  expect session.can_cancel() == (model.cancelled() is not none)
  expect session.changes() == model.changes()
  expect session.progress().done == sheets.count(sheet => sheet.state is :given | :skipped)

  kept = Set.of(model.answers.keys().map(topic => topic.key))
  aside = kept.difference(Set.of(sheets.map(sheet => sheet.key)))
  expect Set.of(session.set_aside()) == aside and session.set_aside().size == aside.size

  live = Map.of_pairs(sheets.filter_map(sheet => (sheet.key, try sheet.answer)))
  if obstacle(sheets, sheets.size) is some(key) {
    expect not session.can_finish()
    expect session.finish() fails :unfinished(key)
  } else {
    expect session.can_finish() and session.finish().by_key == live
    expect session.finish().by_key.keys()
      == sheets.map(sheet => sheet.key).filter(key => live.has(key))
  }
}

fn state_of(page: Page<Text>) -> State {
  match page.status {
    :unanswered => :blank
    :answered(_) => :given
    :skipped => :skipped
    :needs_confirmation(_, changed) => {
      expect Set.of(changed).size == changed.size
      :marked(Set.of(changed))
    }
    :invalid(_, reason) => :invalid(reason)
  }
}

fn act(edit session: Wizard<Text>, action: Action, shown: PageRecord<Text>? = none) -> Outcome {
  {
    match action {
      :answer(key, answer) => session.answer(key, answer, shown)
      :confirm(key) => session.confirm(key, shown)
      :skip(key) => session.skip(key, shown)
      :go_to(key) => session.go_to(key)
      :review => session.go_to_review()
      :cancel(list) => session.cancel(list)
      :erase => session.erase_taken_back()
      :back => if not session.back() { return :at_first_page }
    }
  } catch refusal {
    return :refused(in_model_order(refusal))
  }

  :taken
}

// Only an answer or a skip has a preview.
fn preview(session: Wizard<Text>, action: Action, shown: PageRecord<Text>?) -> Preview? {
  list = {
    match action {
      :answer(key, answer) => session.preview_answer(key, answer, shown)
      :skip(key) => session.preview_skip(key, shown)
      else => return none
    }
  } catch refusal {
    return :refused(in_model_order(refusal))
  }

  :listed(list)
}

// No order is promised for the pages that differ, so they're put in the model's.
fn in_model_order(refusal: Refusal) -> Refusal {
  :out_of_date(key, changed) = refusal else return refusal
  :out_of_date(key, changed.sorted_by(other => "{other}"))
}

fn act_on_model(edit model: Model, action: Action, shown: Sheet?) -> Outcome {
  is_taken = model.act(action, shown) catch refusal { return :refused(refusal) }
  if is_taken { :taken } else { :at_first_page }
}

// This mostly works on the current page, so that many runs get to the review.
fn random_action(edit rng: Rng, session: Wizard<Text>) -> Action {
  keys = session.route().map(page => page.key) + session.set_aside() + [StepKey("unknown")]
  any_key = keys[rng.below(keys.size)]
  match rng.below(13) {
    0 => :back
    1 => :review
    2 => :go_to(any_key)
    3 => random_entry(edit rng, any_key)
    4 => :cancel(none)
    5 if rng.below(3) == 0 => :erase
    else => random_entry(edit rng, session.current()?.key else any_key)
  }
}

fn random_entry(edit rng: Rng, key: StepKey) -> Action {
  match rng.below(6) {
    0 => :skip(key)
    1 => :confirm(key)
    else => :answer(key, random_answer(edit rng))
  }
}
