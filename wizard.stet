// Guides someone through a form whose steps depend on earlier answers.
//
// Declare a Form once, and make a Wizard for each person who fills it in. Show `current()`, pass
// what they enter to `answer`, and call `finish` from the review page. A call that's refused
// changes nothing.

pub module

part proofs/wizard

import bytes { Bytes }
import json { Json }
import ./answers
import ./bases { has_lists_of }
import ./changes { Change }
import ./conditions
import ./cursors { Cursor, is_done_before }
import ./declared { Filled, Subject, all_pages_stay, earlier_pages_stay, keys_of }
import ./differences { differences_between }
import ./forms
import ./progress
import ./records
import ./routes { Entry, Route, live_route }
import ./slots { Slot, carries_over, carries_over_change, fill_in_lists, with_lists }

pub type StepKey = answers.StepKey
pub type Answers<A> = answers.Answers<A>

pub type Form<A> = forms.Form<A>
pub type FormError = forms.FormError
pub type Part<A> = forms.Part<A>
pub type Step<A> = forms.Step<A>
pub type Section<A> = forms.Section<A>
pub type Condition<A> = conditions.Condition<A>

pub type Page<A> = routes.Page<A>
pub type PageRecord<A> = records.PageRecord<A>
pub type Status<A> = routes.Status<A>
pub type Progress = progress.Progress
pub type Outlook = progress.Outlook
pub type Difference<A> = differences.Difference<A>
pub type DifferenceKind = differences.DifferenceKind

// Why a wizard didn't do what it was asked to.
pub type Refusal =
  | not_on_route(StepKey)
  // This step is in the way, and has to be dealt with first.
  | unfinished(StepKey)
  // These answers aren't as the page showed them, so it has to be drawn again. They're its
  // dependencies', and its own if `key` is among them. There are none if the record is of another
  // page, as it is once a later form has moved the step to other lists.
  | out_of_date(key: StepKey, changed: List<StepKey>)
  | nothing_to_confirm(StepKey)
  | not_optional(StepKey)
  | invalid(key: StepKey, reason: Text)
  | nothing_to_cancel
  // The list of what the change did isn't the one that was shown, so it has to be shown again.
  | list_out_of_date

pub Refusal is Shown {
  fn text(self) -> Text {
    match self {
      :not_on_route(key) => "{key} isn't on the route"
      :unfinished(key) => "{key} has to be finished first"
      :out_of_date(key, []) => "the page for {key} is out of date: it asked about something else"
      :out_of_date(key, changed) => {
        names = changed.map(each => if each == key { "its own answer" } else { "{each}" })
        "the page for {key} is out of date: {names.join(", ")} changed after it was shown"
      }
      :nothing_to_confirm(key) => "{key} has no answer to confirm"
      :not_optional(key) => "{key} can't be skipped"
      :invalid(key, reason) => "the answer to {key} isn't valid: {reason}"
      :nothing_to_cancel => "there's no change to cancel"
      :list_out_of_date => "the list of changes is out of date"
    }
  }
}

// One person's way through a form.
pub type Wizard<A: Owned + Copy + Equal> {
  form: Form<A>,
  entries: Map<Slot, Entry<A>>,
  live: Route<A>,
  cursor: Cursor,
  // The change that's under way, or else the last one, unless that was cancelled or erased.
  change: Change<A>?,
}
  // Nobody is ever past a step that isn't done.
  claim is_done_before(@live.pages, @cursor.position)
  claim every earlier in @cursor.trail { earlier < @cursor.position }
  // The route is never out of date.
  claim identical(@live, live_route(@form, @entries))
  // A step on the route has its last answer, which is marked exactly if its dependencies changed.
  claim every page in @live.pages { page.reflects(filled(@form, @entries)) }
  // The route has just the pages that the form asks for, and each is as its step declares.
  claim keys_of(@live.pages) == filled(@form, @entries).route(@form.parts)
  claim filled(@form, @entries).explains(@live.pages)
  // No two pages share a key, so no two share an answer.
  claim keys_of(@live.pages).all_distinct(key => key)
  // The review has been seen exactly if someone has been on it.
  claim @cursor.has_seen_review or @cursor.position < @live.pages.size
  claim every method {
    @cursor.has_seen_review == ((old self).cursor.has_seen_review or @current() is none)
  }
  // There's no change until the review has been seen, and none is under way on it.
  claim @cursor.has_seen_review or @change is none
  claim not (@is_changing() and @current() is none)
  claim every method { identical(@form, (old self).form) }

// All that a wizard knows apart from its form, for saving. It includes the answers that are set
// aside, and those that the last change overwrote, so it's never the thing to submit.
pub type Draft<A: Owned + Copy + Equal> {
  entries: Map<Slot, Entry<A>>,
  current: StepKey?,
  has_seen_review: Bool,
  trail: List<StepKey>,
  change: Change<A>? = none,
}
  claim @has_seen_review or @change is none

pub Draft<A: Json> is Json
pub Draft<A: Bytes<For>> is Bytes
Draft is Equal

pub fn Wizard.new(take form: Form<A>) -> Wizard<A> {
  claim identical(result.form, old form)
    and result.entries.is_empty()
    and result.cursor.position == 0
    and result.change is none
  claim result.cursor.has_seen_review == (result.current() is none)

  Wizard.resume(form, Draft { entries: Map(), current: none, has_seen_review: false, trail: [] })
}

// Carries on from a draft. The form may have changed since, so every answer is validated again, and
// this stops short of the draft's page if an earlier one isn't done.
pub fn Wizard.resume(take form: Form<A>, draft: Draft<A>) -> Wizard<A> {
  claim identical(result.form, old form)
  claim carries_over(draft.entries, result.entries, result.form.index)
  claim result.cursor.has_seen_review == (draft.has_seen_review or result.current() is none)
  claim carries_over_change(draft.change, result.change)
  claim result.is_changing()
    == (draft.change?.is_under_way == true and result.current() is not none)

  var entries = with_lists(draft.entries, form.index), change = draft.change
  fill_in_lists(edit entries, edit change, form.index)
  live = live_route(form, entries)
  on_trail = Set.of(draft.trail)
  var cursor = Cursor { has_seen_review: draft.has_seen_review }
  for at, page in live.pages {
    if on_trail.has(page.key) { cursor.trail.push(at) }
  }

  target = live.pages.find_where(page => page.key == draft.current) else live.pages.size
  cursor.move_toward(target, live.pages)
  end_on_review(edit change, cursor, live.pages)
  Wizard { form, entries, live, cursor, change }
}

pub fn Wizard.draft(self) -> Draft<A> {
  claim identical(result.entries, @entries) and result.has_seen_review == @cursor.has_seen_review
  claim identical(result.change, @change)

  Draft {
    entries: @entries,
    current: @current()?.key,
    has_seen_review: @cursor.has_seen_review,
    trail: @cursor.trail.map(at => @live.pages[at].key),
    change: @change,
  }
}

// The live route, in order. This is what a review page lists.
pub fn Wizard.route(self) -> [Page<A>] { @live.pages }

// The page to show, or none on the review page.
pub fn Wizard.current(self) -> read Page<A>? { @live.pages.get(@cursor.position) }

// The pages that can be opened: those up to the first that's in the way, and that one too.
pub fn Wizard.reachable(self) -> [Page<A>] {
  claim result.size <= @route().size and identical(result, @route()[..result.size])
  claim every at in 0..@route().size { (at < result.size) == can_pass(@route()[..at]) }

  @live.pages.first_items(furthest(@live.pages) + 1)
}

pub fn Wizard.progress(self) -> Progress {
  claim result.total == @route().size
  claim result.done == @route().count(page => page.status is :answered(_) | :skipped)
  claim if result.percent() == 100 {
    can_pass(@route()) and is_done_before(@route(), @route().size)
  }

  Progress {
    done: @live.pages.count(page => page.is_done()),
    total: @live.pages.size,
    possible: @live.possible,
    outlook: @live.outlook,
  }
}

// The steps that are off the route, and whose answers are kept in case they come back.
pub fn Wizard.set_aside(self) -> List<StepKey> {
  claim every key: StepKey {
    result.has(key)
      == (@page(key) is none
        and any slot, entry in @entries { slot.key() == key and entry.answer is not none })
  }

  on_route = Set.of(@live.pages.map(page => page.key))
  answered = @entries.keys().filter(slot => @entries[slot].answer is not none)
  keys = answered.map(slot => slot.key())
  prove every slot, entry in @entries { entry.answer is none or answered.has(slot) }
  prove every slot in answered { keys.has(slot.key()) }
  Set.of(keys).keys().filter(key => not on_route.has(key))
}

// Whether the review page can be opened, and the form finished.
pub fn Wizard.can_finish(self) -> Bool {
  claim result == can_pass(@route())

  furthest(@live.pages) == @live.pages.size
}

// Answers a reachable step, and moves to the next one. Once the review has been seen, it moves to
// the next one that isn't done instead, or back to the review.
//
// The step is named, so that a page that's submitted twice, or from an old tab, can't answer some
// other step. `shown` is the page's `record()` from when it was drawn. If it's given, and the page
// now differs from it, the answer is refused as out of date. So that a double click is harmless,
// only the dependencies count if this is the answer that the page has now.
pub fn Wizard.answer(edit self, key: StepKey, take answer: A, shown: PageRecord<A>? = none)
    fails Refusal {
  // A valid answer from a reachable page that's up to date is always accepted, and no other is.
  claim succeeds
    == ((old self).can_reply(key, shown, :answer(old answer)) and (old self).takes(key, old answer))
  claim (fails :out_of_date(_, _)) == (old self).is_out_of_date(key, shown, :answer(old answer))
  claim if fails :out_of_date(named, changed) {
    named == key and (old self).differs_in(key, shown, :answer(old answer), changed)
  }

  claim if succeeds { @is_based_on(key, shown) }
  claim if succeeds { identical(@answer_to(key), some(old answer)) }
  claim if succeeds {
    @page(key)?.status is some(:answered(_)) and @has_moved_on(old self, key)
  }

  claim if fails { identical(self, old self) }
  claim keeps_answers(old @entries, @entries, except_for: @form.index.slot(key))
  claim if succeeds { @tracks_change(old self, key) }

  at = @reach(key)
  @check_shown(at, shown, is_repeat: @live.pages[at].answer() == some(answer))
  if @form.index.steps[key.step].objection(answer, @live.pages[at].dependencies) is some(reason) {
    fail :invalid(key, reason)
  }

  @enter(at, answer)
}

// Keeps a reachable step's answer as it is, and moves on from it. It has to still be valid.
// `shown` is as for `answer`.
pub fn Wizard.confirm(edit self, key: StepKey, shown: PageRecord<A>? = none) fails Refusal {
  claim succeeds
    == ((old self).can_reply(key, shown, :confirm)
      and (old self).answer_to(key) is some(kept)
      and (old self).takes(key, kept))
  claim (fails :out_of_date(_, _)) == (old self).is_out_of_date(key, shown, :confirm)
  claim if fails :out_of_date(named, changed) {
    named == key and (old self).differs_in(key, shown, :confirm, changed)
  }

  claim if succeeds { @is_based_on(key, shown) }
  claim identical(@answer_to(key), (old self).answer_to(key))
  claim if succeeds {
    @page(key)?.status is some(:answered(_)) and @has_moved_on(old self, key)
  }

  claim if fails { identical(self, old self) }
  claim keeps_answers(old @entries, @entries, except_for: @form.index.slot(key))
  claim if succeeds { @tracks_change(old self, key) }

  at = @reach(key)
  @check_shown(at, shown, is_repeat: false)
  answer = @live.pages[at].answer() else fail :nothing_to_confirm(key)
  @answer(key, answer)
}

// Leaves a reachable optional step blank, and moves on from it. Any answer that it had is erased.
// `shown` is as for `answer`.
pub fn Wizard.skip(edit self, key: StepKey, shown: PageRecord<A>? = none) fails Refusal {
  claim succeeds
    == ((old self).can_reply(key, shown, :skip) and (old self).page(key)?.is_required == false)
  claim (fails :out_of_date(_, _)) == (old self).is_out_of_date(key, shown, :skip)
  claim if fails :out_of_date(named, changed) {
    named == key and (old self).differs_in(key, shown, :skip, changed)
  }

  claim if succeeds { @is_based_on(key, shown) }
  claim if succeeds { @answer_to(key) is none }
  claim if succeeds {
    @page(key)?.status is some(:skipped) and @has_moved_on(old self, key)
  }

  claim if fails { identical(self, old self) }
  claim keeps_answers(old @entries, @entries, except_for: @form.index.slot(key))
  claim if succeeds { @tracks_change(old self, key) }

  at = @reach(key)
  @check_shown(at, shown, is_repeat: @live.pages[at].answer() is none)
  if @live.pages[at].is_required { fail :not_optional(key) }
  @enter(at, none)
}

// Lists what `answer` would do to the route, or is refused as it would be.
pub fn Wizard.preview_answer(
  self,
  key: StepKey,
  take answer: A,
  shown: PageRecord<A>? = none,
) -> List<Difference<A>> fails Refusal {
  claim succeeds == (@can_reply(key, shown, :answer(old answer)) and @takes(key, old answer))

  var trial = copy self
  trial.answer(key, answer, shown)
  differences_between(@live.pages, trial.live.pages)
}

// Lists what `skip` would do to the route, or is refused as it would be.
pub fn Wizard.preview_skip(self, key: StepKey, shown: PageRecord<A>? = none) -> List<Difference<A>>
    fails Refusal {
  claim succeeds == (@can_reply(key, shown, :skip) and @page(key)?.is_required == false)

  var trial = copy self
  trial.skip(key, shown)
  differences_between(@live.pages, trial.live.pages)
}

// Whether a change is under way, or this is the review and there's a last one.
pub fn Wizard.can_cancel(self) -> Bool {
  claim result == (@is_changing() or (@current() is none and @change is not none))

  @change is some(change) and (change.is_under_way or @current() is none)
}

// Lists what the change did, by comparing the route that cancelling would leave with this one. It's
// empty if there's nothing to cancel.
pub fn Wizard.changes(self) -> List<Difference<A>> {
  entries = @entries_before_change() else return []
  differences_between(live_route(@form, entries).pages, @live.pages)
}

// Puts every answer, skip and mark back as it was when the change began, and forgets the change.
// Then it moves to the first page that isn't done, or else to the review.
//
// `shown` is the list from `changes` that they saw. If it's given, and the list now differs from
// it, the call is refused as out of date.
pub fn Wizard.cancel(edit self, shown: List<Difference<A>>? = none) fails Refusal {
  claim (fails :nothing_to_cancel) == not (old self).can_cancel()
  claim (fails :list_out_of_date)
    == ((old self).can_cancel() and shown is some(list) and list != (old self).changes())
  claim succeeds or fails :nothing_to_cancel | :list_out_of_date
  claim if fails { identical(self, old self) }
  claim if succeeds {
    @change is none
      and every slot: Slot { identical(@entries.get(slot), (old self).began_with(slot)) }
  }

  claim if succeeds { @current()?.status is not some(:answered(_) | :skipped) }

  entries = @entries_before_change() else fail :nothing_to_cancel
  if shown is some(list) and list != @changes() { fail :list_out_of_date }
  @entries = entries
  @change = none
  @live = live_route(@form, @entries)
  @cursor.trail.clear()
  @cursor.move_toward(@live.pages.size, @live.pages)
}

// Erases every answer and skip that's off the route, and the earlier values of dependencies, for
// good. It forgets the last change, even one that's under way. They stay on the same page, and an
// answer that's marked still has to be confirmed.
pub fn Wizard.erase_taken_back(edit self) {
  spec pages = (old @live).pages

  claim @change is none and identical(@cursor, old @cursor)
  claim keys_of(@live.pages) == keys_of(pages)
  claim every at, page in pages { @live.pages[at].looks_the_same_as(page) }
  claim holds_only_the_route(@entries, @form, pages)

  // Wherever an answer is kept, it's one that the route shows.
  claim every slot, entry in @entries {
    shows(pages, slot.key(), entry.answer)
      and every key, answer in entry.based_on.by_key { shows(pages, key, some(answer)) }
  }

  proof dependencies_are_shown(filled(@form, @entries), pages)
  @entries = entries_on_route(@entries, @form, @live.pages)
  @change = none
  @live = live_route(@form, @entries)
  proof all_pages_stay(
    filled(@form, old @entries),
    filled(@form, @entries),
    @form.parts,
    pages,
    @live.pages,
  )
}

// Returns to the previous page, passing over any that a change from the review did. Returns false
// on the first one.
pub fn Wizard.back(edit self) -> ignorable Bool {
  claim result == (old @cursor.position > 0)
  claim if result { @cursor.position < old @cursor.position }
  claim identical(@entries, old @entries) and identical(@change, old @change)

  @cursor.move_toward(@cursor.previous() else return false, @live.pages)
  true
}

// Opens a reachable step, as a "change" link on the review page does. Any unanswered optional steps
// before it are skipped.
pub fn Wizard.go_to(edit self, key: StepKey) fails Refusal {
  claim succeeds == (old self).can_open(key)
  claim if succeeds { @current()?.key == key }
  claim if fails { identical(self, old self) }
  claim keeps_answers(old @entries, @entries, except_for: none)
  claim @keeps_change(old self, repeated: none)

  @jump(@reach(key))
}

pub fn Wizard.go_to_review(edit self) fails Refusal {
  claim succeeds == can_pass((old self).route())
  claim if succeeds { @current() is none }
  claim if fails { identical(self, old self) }
  claim keeps_answers(old @entries, @entries, except_for: none)
  claim @keeps_change(old self, repeated: none)

  @check_way_to(@live.pages.size)
  @jump(@live.pages.size)
}

// The finished result, which has only the answers on the live route.
pub fn Wizard.finish(self) -> Answers<A> fails Refusal {
  claim succeeds == can_pass(@route())
  claim if succeeds {
    every key, _ in result.by_key {
      any page in @route() { page.key == key }
    }
  }

  claim if succeeds {
    every page in @route() { identical(result.by_key.get(page.key), page.answer()) }
  }

  // No application is sent with a required answer missing.
  claim if succeeds {
    every page in @route() { result.by_key.has(page.key) or not page.is_required }
  }

  @check_way_to(@live.pages.size)

  var by_key = Map<StepKey, A>()
  for at, page in @live.pages {
    invariant every key, answer in by_key { identical(@answer_to(key), some(answer)) }
    invariant every earlier in @live.pages[..at] {
      by_key.has(earlier.key) or earlier.answer() is none
    }

    if page.status is :answered(answer) { by_key[page.key] = answer }
  }

  Answers { by_key }
}

// The entries as cancelling would leave them, or none if there's nothing to cancel.
fn Wizard.entries_before_change(self) -> Map<Slot, Entry<A>>? {
  if not @can_cancel() { return none }
  (try @change).undone(@entries)
}

// The position of a step that may be opened.
fn Wizard.reach(self, key: StepKey) -> Size fails Refusal {
  at = @live.pages.find_where(page => page.key == key) else fail :not_on_route(key)
  @check_way_to(at)
  at
}

// Refuses a reply to the page at a position, if that isn't as it was shown. A repeat gives the
// answer or the blank that the page has now, so it can't confirm or replace one that they didn't
// see.
fn Wizard.check_shown(self, at: Size, shown: PageRecord<A>?, is_repeat: Bool) fails Refusal {
  record = shown else return
  page = @live.pages[at]
  if record.slot != page.slot() { fail :out_of_date(page.key, []) }

  var changed = record.based_on.changes_in(page.dependencies, @form.index)
  if not is_repeat and not record.showed(page.answer()) { changed.push(page.key) }
  if not changed.is_empty() { fail :out_of_date(page.key, changed) }
}

fn Wizard.check_way_to(self, target: Size) fails Refusal {
  if @live.pages[..target].first_where(page => page.is_blocking()) is some(page) {
    fail :unfinished(page.key)
  }
}

fn Wizard.jump(edit self, target: Size) {
  proved require target <= @live.pages.size and can_pass(@live.pages[..target])
  claim @cursor.position == target and keys_of(@live.pages) == keys_of(old @live.pages)
  claim keeps_answers(old @entries, @entries, except_for: none)
  claim @keeps_change(old self, repeated: none)

  spec pages = @live.pages
  skip_unanswered(edit @entries, edit @change, @form, @live.pages[..target])
  @live = live_route(@form, @entries)
  proof earlier_pages_stay(
    filled(@form, old @entries),
    filled(@form, @entries),
    none,
    @form.parts,
    pages,
    @live.pages,
    pages.size,
  )
  @cursor.move_toward(target, @live.pages)
  end_on_review(edit @change, @cursor, @live.pages)
}

// Records what was entered on the page at a position, and moves on from it.
fn Wizard.enter(edit self, at: Size, take answer: A?) {
  require at < @live.pages.size
  spec page = (old @live).pages[at]

  proved require can_pass(@live.pages[..at])
  proved require if answer is some(given) {
    @takes(@live.pages[at].key, given)
  } else {
    not @live.pages[at].is_required
  }

  claim identical(@answer_to(page.key), old answer)
  claim identical(filled(@form, @entries).entry(page.key)?.based_on, some(page.basis()))
  claim keeps_answers(old @entries, @entries, except_for: @form.index.slot(page.key))
  claim at < @live.pages.size
    and @live.pages[at].asks_the_same_as(page)
    and is_done_before(@live.pages, at + 1)
  claim @has_moved_on(old self, page.key)
  claim @tracks_change(old self, page.key)

  spec pages = @live.pages
  slot = @form.index.slot(@live.pages[at].key)
  entry = Entry { answer, based_on: @live.pages[at].basis() }
  if @cursor.has_seen_review and @change?.is_under_way != true and @entries.get(slot) != entry {
    @change = Change {}
  }

  skip_unanswered(edit @entries, edit @change, @form, @live.pages[..at])
  prove identical(@entries.get(slot), (old @entries).get(slot))

  // During a change even an equal entry is remembered, since it may hold a Map in another order.
  // Once the change is over, giving an equal one is no part of it.
  if edit @change is some(change) and change.is_under_way { change.remember(slot, @entries) }
  @entries[slot] = entry
  @live = live_route(@form, @entries)
  proof earlier_pages_stay(
    filled(@form, old @entries),
    filled(@form, @entries),
    page.key,
    @form.parts,
    pages,
    @live.pages,
    at + 1,
  )
  proof passed_pages_are_done(
    filled(@form, old @entries),
    filled(@form, @entries),
    pages,
    @live.pages,
    at,
  )
  @cursor.advance(at, @live.pages)
  end_on_review(edit @change, @cursor, @live.pages)
  prove @tracks_change(old self, page.key) by { cases (old self).is_changing() }

  // The next page's entry wasn't touched, so only its dependencies can have changed its status.
  proof if @cursor.position > at
      and @current() is some(next)
      and pages.find_where(each => each.key == next.key) is some(was) {
    prove next.key != page.key and not (any earlier in pages[..at] { earlier.key == next.key })
    prove identical(
      filled(@form, @entries).entry(next.key),
      filled(@form, old @entries).entry(next.key),
    )
    prove filled(@form, @entries).explains_page(next, keys_of(@live.pages)[..@cursor.position])
    prove filled(@form, old @entries).explains_page(pages[was], keys_of(pages)[..was])
    prove next.reflects(filled(@form, @entries))
      and pages[was].reflects(filled(@form, old @entries))
  }
}

// A change is only under way until the review is next reached.
fn end_on_review<A: Owned + Copy + Equal>(edit last: Change<A>?, cursor: Cursor, pages: [Page<A>]) {
  if cursor.position == pages.size and edit last is some(change) { change.is_under_way = false }
}

// Records that pages were passed over, so that they count as done and aren't offered again.
fn skip_unanswered<A: Owned + Copy + Equal>(
  edit entries: Map<Slot, Entry<A>>,
  edit last: Change<A>?,
  form: Form<A>,
  passed: [Page<A>],
) {
  spec before = filled(form, old entries)

  proved require every page in passed { page.reflects(filled(form, entries)) }
  proved require passed.all_distinct(page => page.key)
  claim keeps_answers(old entries, entries, except_for: none)
  claim every page in passed { is_passed(page, before, filled(form, entries)) }
  claim every key: StepKey {
    identical(filled(form, entries).entry(key), before.entry(key))
      or any page in passed { page.key == key }
  }

  claim last?.is_under_way == (old last)?.is_under_way
  claim every slot: Slot {
    identical(last?.began_with(entries, slot), (old last)?.began_with(old entries, slot))
  }

  for at, page in passed {
    invariant every earlier in passed[..at] { is_passed(earlier, before, filled(form, entries)) }
    invariant every slot: Slot {
      identical(entries.get(slot), (old entries).get(slot))
        or any earlier in passed[..at] { form.index.slot(earlier.key) == slot }
    }

    invariant last?.is_under_way == (old last)?.is_under_way
    invariant every slot: Slot {
      identical(last?.began_with(entries, slot), (old last)?.began_with(old entries, slot))
    }

    if page.status is :unanswered {
      slot = form.index.slot(page.key)
      if edit last is some(change) { change.remember(slot, entries) }
      entries[slot] = Entry { answer: none, based_on: page.basis() }
    }
  }
}

// Whether a page has been skipped if it was unanswered, and otherwise left alone.
spec fn is_passed<A: Owned + Copy + Equal>(
  page: Page<A>,
  before: Filled<A>,
  after: Filled<A>,
) -> Bool {
  if page.status is :unanswered {
    identical(after.entry(page.key), some(Entry<A> { answer: none, based_on: page.basis() }))
  } else {
    identical(after.entry(page.key), before.entry(page.key))
  }
}

// The entries of just these pages, with no earlier values in them.
fn entries_on_route<A: Owned + Copy + Equal>(
  entries: Map<Slot, Entry<A>>,
  form: Form<A>,
  pages: [Page<A>],
) -> Map<Slot, Entry<A>> {
  proved require pages.all_distinct(page => page.key)
  claim holds_only_the_route(result, form, pages)
  claim every page in pages { is_kept(page, filled(form, entries), filled(form, result)) }

  on_route = Set.of(pages.map(page => page.key))
  var kept = Map<Slot, Entry<A>>()
  for at, page in pages {
    invariant holds_only_the_route(kept, form, pages)
    invariant every slot, _ in kept {
      any earlier in pages[..at] { form.index.slot(earlier.key) == slot }
    }

    invariant every earlier in pages[..at] {
      is_kept(earlier, filled(form, entries), filled(form, kept))
    }

    slot = form.index.slot(page.key)
    if entries.get(slot) is some(entry) {
      kept[slot] = entry.without_earlier_values(page.dependencies, form.index, on_route)
    }
  }

  kept
}

// Whether each entry is one of these pages', holds no answers but its own and that page's present
// dependencies, and names no item of any other page.
spec fn holds_only_the_route<A: Owned + Copy + Equal>(
  entries: Map<Slot, Entry<A>>,
  form: Form<A>,
  pages: [Page<A>],
) -> Bool {
  every slot, entry in entries {
    (any page in pages {
      form.index.slot(page.key) == slot and entry.holds_only(page.dependencies, form.index)
    }) and every key in entry.erased { key.items.is_empty() or keys_of(pages).has(key) }
  }
}

spec fn shows<A: Owned + Copy + Equal>(pages: [Page<A>], key: StepKey, answer: A?) -> Bool {
  any page in pages { page.key == key and identical(page.answer(), answer) }
}

// Whether a page has the same answer or skip as before, if any, which is no more or less current.
spec fn is_kept<A: Owned + Copy + Equal>(
  page: Page<A>,
  before: Filled<A>,
  after: Filled<A>,
) -> Bool {
  was = before.entry(page.key) else return after.entry(page.key) is none
  after.entry(page.key) is some(entry)
    and identical(entry.answer, was.answer)
    and entry.is_current(page.dependencies, after.index)
      == was.is_current(page.dependencies, before.index)
}

// The furthest position that can be reached.
fn furthest<A: Owned + Copy + Equal>(pages: [Page<A>]) -> Size {
  pages.find_where(page => page.is_blocking()) else pages.size
}

spec fn filled<A: Owned + Copy + Equal>(form: Form<A>, entries: Map<Slot, Entry<A>>) -> Filled<A> {
  Filled<A> { index: form.index, entries }
}

// Whether every required page is answered, and no answer is in doubt.
spec fn can_pass<A: Owned + Copy + Equal>(pages: [Page<A>]) -> Bool {
  every page in pages {
    page.status is :answered(_) or (not page.is_required and page.status is :unanswered | :skipped)
  }
}

internal spec fn Wizard.entry(self, slot: Slot) -> Entry<A>? { @entries.get(slot) }

spec fn Wizard.answer_to(self, key: StepKey) -> A? { filled(@form, @entries).answer(key) }

spec fn Wizard.can_open(self, key: StepKey) -> Bool {
  @live.pages.find_where(page => page.key == key) is some(at) and can_pass(@live.pages[..at])
}

spec type Reply<A: Owned + Copy + Equal> = answer(A) | confirm | skip

spec fn Wizard.can_reply(self, key: StepKey, shown: PageRecord<A>?, reply: Reply<A>) -> Bool {
  @can_open(key) and not @is_out_of_date(key, shown, reply)
}

// Whether a page can be opened, but isn't as it was shown.
spec fn Wizard.is_out_of_date(self, key: StepKey, shown: PageRecord<A>?, reply: Reply<A>) -> Bool {
  @can_open(key)
    and @page(key) is some(page)
    and shown is some(record)
    and (record.slot != @form.index.slot(key)
      or not record.based_on.is_current(page.dependencies, @form.index)
      or touches_unseen(page, record, reply))
}

// Whether a reply would confirm, replace or erase an answer or a blank that wasn't shown.
spec fn touches_unseen<A: Owned + Copy + Equal>(
  page: Page<A>,
  record: PageRecord<A>,
  reply: Reply<A>,
) -> Bool {
  not record.showed(page.answer()) and match reply {
    :answer(answer) => page.answer() != some(answer)
    :confirm => true
    :skip => page.answer() is not none
  }
}

// Whether these are just the answers that make a page out of date. Another page's aren't compared.
spec fn Wizard.differs_in(
  self,
  key: StepKey,
  shown: PageRecord<A>?,
  reply: Reply<A>,
  changed: [StepKey],
) -> Bool {
  page = @page(key) else return false
  record = shown else return false
  if record.slot != @form.index.slot(key) { return changed.is_empty() }
  every other: StepKey {
    changed.has(other)
      == (record.based_on.has_changed(other, page.dependencies, @form.index)
        or (other == key and touches_unseen(page, record, reply)))
  }
}

// Whether what's kept for a page is based on just what it showed, if that's known.
spec fn Wizard.is_based_on(self, key: StepKey, shown: PageRecord<A>?) -> Bool {
  record = shown else return true
  filled(@form, @entries).entry(key) is some(entry)
    and entry.based_on.by_key == record.based_on.by_key
    and has_lists_of(entry.based_on.lists, entry.based_on.by_key, @form.index)
    and has_lists_of(record.based_on.lists, record.based_on.by_key, @form.index)
}

spec fn Wizard.page(self, key: StepKey) -> Page<A>? {
  @live.pages.get(try @live.pages.find_where(page => page.key == key))
}

// Whether this is where someone should be after doing a page: on the next one, or once they've seen
// the review, on the first that isn't done. If there's none, that's the review.
spec fn Wizard.has_moved_on(self, before: Wizard<A>, key: StepKey) -> Bool {
  at = @live.pages.find_where(page => page.key == key) else return false
  if before.cursor.has_seen_review {
    @cursor.position > at
      and @current()?.status is not some(:answered(_) | :skipped)
      and @is_here_for_a_reason(before)
  } else {
    @cursor.position == at + 1
  }
}

// Whether the current page, if any, is new to the route, wasn't done before, or depends on
// something that has changed.
spec fn Wizard.is_here_for_a_reason(self, before: Wizard<A>) -> Bool {
  page = @current() else return true
  was = before.page(page.key) else return true
  was.status is not (:answered(_) | :skipped) or not identical(was.dependencies, page.dependencies)
}

spec fn Wizard.is_changing(self) -> Bool { @change is some(change) and change.is_under_way }

// What a slot held when the change that's remembered began.
spec fn Wizard.began_with(self, slot: Slot) -> Entry<A>? {
  (try @change).began_with(@entries, slot)
}

// Whether a reply to a page has begun a change exactly if it should have, and from just the entries
// that there were before it.
spec fn Wizard.tracks_change(self, before: Wizard<A>, key: StepKey) -> Bool {
  slot = @form.index.slot(key)
  is_altered = before.entries.get(slot) != @entries.get(slot)
  if before.is_changing() { return @keeps_change(before, repeated: none) }
  if not is_altered { return @keeps_change(before, repeated: slot) }
  if not before.cursor.has_seen_review { return @change is none }
  @change is not none
    and @is_changing() == (@current() is not none)
    and every other: Slot { identical(@began_with(other), before.entries.get(other)) }
}

// Whether the same change is remembered, if any, and has only ended if this is the review. A slot
// whose entry has been repeated since the change ended need only go back to an equal one.
spec fn Wizard.keeps_change(self, before: Wizard<A>, repeated: Slot?) -> Bool {
  (@change is none) == (before.change is none)
    and @is_changing() == (before.is_changing() and @current() is not none)
    and every slot: Slot {
      identical(@began_with(slot), before.began_with(slot))
        or (slot == repeated and before.began_with(slot) == @began_with(slot))
    }
}

// Whether an answer is valid for a page on the route.
spec fn Wizard.takes(self, key: StepKey, answer: A) -> Bool {
  @page(key) is some(page)
    and @form.index.steps.get(key.step) is some(step)
    and step.accepts(answer, page.dependencies)
}

// Whether every answer, on the route or set aside, is still there with what it was based on, and no
// step has gained one.
spec fn keeps_answers<A: Owned + Copy + Equal>(
  before: Map<Slot, Entry<A>>,
  after: Map<Slot, Entry<A>>,
  except_for: Slot?,
) -> Bool {
  every slot: Slot {
    slot == except_for
      or identical(after.get(slot), before.get(slot))
      or (before.get(slot)?.answer is none and after.get(slot)?.answer is none)
  }
}
