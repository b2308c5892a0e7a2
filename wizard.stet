// Guides someone through a form whose steps depend on earlier answers.
//
// Declare a Form once, and make a Wizard for each person who fills it in. Show `current()`, pass
// what they enter to `answer`, and call `finish` from the review page. A call that's refused
// changes nothing.
//
// This file has all that an app can name. The terms in its claims are defined in wizard/terms.stet.

pub module

part wizard/checks, wizard/moves, wizard/terms, proofs/wizard

import bytes { Bytes }
import json { Json }
import ./answers
import ./changes { Change }
import ./conditions
import ./cursors { Cursor, is_done_before }
import ./declared { Filled, Subject, all_pages_stay, earlier_pages_stay, filled, keys_of }
import ./differences { differences_between }
import ./erasing { entries_on_route, holds_only_the_route }
import ./forms
import ./pages
import ./progress
import ./records
import ./routes { Entry, Route, live_route }
import ./slots { Slot }
import ./upgrades { carries_over, carries_over_change, upgrade }

pub type StepKey = answers.StepKey
pub type Answers<A> = answers.Answers<A>

pub type Form<A> = forms.Form<A>
pub type FormError = forms.FormError
pub type Part<A> = forms.Part<A>
pub type Step<A> = forms.Step<A>
pub type Section<A> = forms.Section<A>
pub type Condition<A> = conditions.Condition<A>

pub type Page<A> = pages.Page<A>
pub type PageRecord<A> = records.PageRecord<A>
pub type Status<A> = pages.Status<A>
pub type Progress = progress.Progress
pub type Outlook = progress.Outlook
pub type Difference<A> = differences.Difference<A>
pub type DifferenceKind = differences.DifferenceKind

// Why a wizard didn't do what it was asked to.
pub type Refusal =
  | not_on_route(StepKey)
  // This step is in the way, and has to be dealt with first.
  | unfinished(StepKey)
  // These answers aren't as the page showed them, so it has to be drawn again. They're its
  // dependencies', and its own if `key` is among them. There are none if the record is of another
  // page, as it is once a later form has moved the step to other lists.
  | out_of_date(key: StepKey, changed: List<StepKey>)
  | nothing_to_confirm(StepKey)
  | not_optional(StepKey)
  | invalid(key: StepKey, reason: Text)
  | nothing_to_cancel
  // The list of what the change did isn't the one that was shown, so it has to be shown again.
  | list_out_of_date

pub Refusal is Shown {
  fn text(self) -> Text {
    match self {
      :not_on_route(key) => "{key} isn't on the route"
      :unfinished(key) => "{key} has to be finished first"
      :out_of_date(key, []) => "the page for {key} is out of date: it asked about something else"
      :out_of_date(key, changed) => {
        names = changed.map(each => if each == key { "its own answer" } else { "{each}" })
        "the page for {key} is out of date: {names.join(", ")} changed after it was shown"
      }
      :nothing_to_confirm(key) => "{key} has no answer to confirm"
      :not_optional(key) => "{key} can't be skipped"
      :invalid(key, reason) => "the answer to {key} isn't valid: {reason}"
      :nothing_to_cancel => "there's no change to cancel"
      :list_out_of_date => "the list of changes is out of date"
    }
  }
}

// One person's way through a form.
pub type Wizard<A: Owned + Copy + Equal> {
  form: Form<A>,
  entries: Map<Slot, Entry<A>>,
  live: Route<A>,
  cursor: Cursor,
  // The change that's under way, or else the last one, unless that was cancelled or erased.
  change: Change<A>?,
}
  // Nobody is ever past a step that isn't done.
  claim is_done_before(@live.pages, @cursor.position)
  claim every earlier in @cursor.trail { earlier < @cursor.position }
  // The route is never out of date.
  claim identical(@live, live_route(@form, @entries))
  // A step on the route has its last answer, which is marked exactly if its dependencies changed.
  claim every page in @live.pages { page.reflects(filled(@form, @entries)) }
  // The route has just the pages that the form asks for, and each is as its step declares.
  claim keys_of(@live.pages) == filled(@form, @entries).route(@form.parts)
  claim filled(@form, @entries).explains(@live.pages)
  // No two pages share a key, so no two share an answer.
  claim keys_of(@live.pages).all_distinct(key => key)
  // The review has been seen exactly if someone has been on it.
  claim @cursor.has_seen_review or @cursor.position < @live.pages.size
  claim every method {
    @cursor.has_seen_review == ((old self).cursor.has_seen_review or @current() is none)
  }
  // There's no change until the review has been seen, and none is under way on it.
  claim @cursor.has_seen_review or @change is none
  claim not (@is_changing() and @current() is none)
  claim every method { identical(@form, (old self).form) }

// All that a wizard knows apart from its form, for saving. It includes the answers that are set
// aside, and those that the last change overwrote, so it's never the thing to submit.
// upgrades.stet lists its earlier formats.
pub type Draft<A: Owned + Copy + Equal> {
  entries: Map<Slot, Entry<A>>,
  current: StepKey?,
  has_seen_review: Bool,
  trail: List<StepKey>,
  change: Change<A>? = none,
}
  claim @has_seen_review or @change is none

pub Draft<A: Json> is Json
pub Draft<A: Bytes<For>> is Bytes
Draft is Equal

pub fn Wizard.new(take form: Form<A>) -> Wizard<A> {
  claim identical(result.form, old form)
    and result.entries.is_empty()
    and result.cursor.position == 0
    and result.change is none
  claim result.cursor.has_seen_review == (result.current() is none)

  Wizard.resume(form, Draft { entries: Map(), current: none, has_seen_review: false, trail: [] })
}

// Carries on from a draft. The form may have changed since, so every answer is validated again, and
// this stops short of the draft's page if an earlier one isn't done.
pub fn Wizard.resume(take form: Form<A>, draft: Draft<A>) -> Wizard<A> {
  claim identical(result.form, old form)
  claim carries_over(draft.entries, result.entries, result.form.index)
  claim result.cursor.has_seen_review == (draft.has_seen_review or result.current() is none)
  claim carries_over_change(draft.change, result.change)
  claim result.is_changing()
    == (draft.change?.is_under_way == true and result.current() is not none)

  var change = draft.change
  entries = upgrade(draft.entries, edit change, form.index)
  live = live_route(form, entries)
  on_trail = Set.of(draft.trail)
  var cursor = Cursor { has_seen_review: draft.has_seen_review }
  for at, page in live.pages {
    if on_trail.has(page.key) { cursor.trail.push(at) }
  }

  target = live.pages.find_where(page => page.key == draft.current) else live.pages.size
  cursor.move_toward(target, live.pages)
  end_on_review(edit change, cursor, live.pages)
  Wizard { form, entries, live, cursor, change }
}

pub fn Wizard.draft(self) -> Draft<A> {
  claim identical(result.entries, @entries) and result.has_seen_review == @cursor.has_seen_review
  claim identical(result.change, @change)

  Draft {
    entries: @entries,
    current: @current()?.key,
    has_seen_review: @cursor.has_seen_review,
    trail: @cursor.trail.map(at => @live.pages[at].key),
    change: @change,
  }
}

// The live route, in order. This is what a review page lists.
pub fn Wizard.route(self) -> [Page<A>] { @live.pages }

// The page to show, or none on the review page.
pub fn Wizard.current(self) -> read Page<A>? { @live.pages.get(@cursor.position) }

// The pages that can be opened: those up to the first that's in the way, and that one too.
pub fn Wizard.reachable(self) -> [Page<A>] {
  claim result.size <= @route().size and identical(result, @route()[..result.size])
  claim every at in 0..@route().size { (at < result.size) == can_pass(@route()[..at]) }

  @live.pages.first_items(furthest(@live.pages) + 1)
}

pub fn Wizard.progress(self) -> Progress {
  claim result.total == @route().size
  claim result.done == @route().count(page => page.status is :answered(_) | :skipped)
  claim if result.percent() == 100 {
    can_pass(@route()) and is_done_before(@route(), @route().size)
  }

  Progress {
    done: @live.pages.count(page => page.is_done()),
    total: @live.pages.size,
    possible: @live.possible,
    outlook: @live.outlook,
  }
}

// The steps that are off the route, and whose answers are kept in case they come back.
pub fn Wizard.set_aside(self) -> List<StepKey> {
  claim every key: StepKey {
    result.has(key)
      == (@page(key) is none
        and any slot, entry in @entries { slot.key() == key and entry.answer is not none })
  }

  on_route = Set.of(@live.pages.map(page => page.key))
  answered = @entries.keys().filter(slot => @entries[slot].answer is not none)
  keys = answered.map(slot => slot.key())
  prove every slot, entry in @entries { entry.answer is none or answered.has(slot) }
  prove every slot in answered { keys.has(slot.key()) }
  Set.of(keys).keys().filter(key => not on_route.has(key))
}

// Whether the review page can be opened, and the form finished.
pub fn Wizard.can_finish(self) -> Bool {
  claim result == can_pass(@route())

  furthest(@live.pages) == @live.pages.size
}

// Answers a reachable step, and moves to the next one. Once the review has been seen, it moves to
// the next one that isn't done instead, or back to the review.
//
// The step is named, so that a page that's submitted twice, or from an old tab, can't answer some
// other step. `shown` is the page's `record()` from when it was drawn. If it's given, and the page
// now differs from it, the answer is refused as out of date. So that a double click is harmless,
// only the dependencies count if this is the answer that the page has now.
pub fn Wizard.answer(edit self, key: StepKey, take answer: A, shown: PageRecord<A>? = none)
    fails Refusal {
  spec reply = Reply<A>.answer(old answer)

  // A valid answer from a reachable page that's up to date is always accepted, and no other is.
  claim succeeds == ((old self).can_reply(key, shown, reply) and (old self).takes(key, old answer))
  claim if succeeds {
    identical(@answer_to(key), some(old answer)) and @page(key)?.status is some(:answered(_))
  }

  claim if succeeds { @has_taken_reply(old self, key, shown) }
  claim if fails refusal { @has_refused_reply(old self, key, shown, reply, refusal) }

  at = @reach(key)
  @check_shown(at, shown, is_repeat: @live.pages[at].answer() == some(answer))
  if @form.index.steps[key.step].objection(answer, @live.pages[at].dependencies) is some(reason) {
    fail :invalid(key, reason)
  }

  @enter(at, answer)
}

// Keeps a reachable step's answer as it is, and moves on from it. It has to still be valid.
// `shown` is as for `answer`.
pub fn Wizard.confirm(edit self, key: StepKey, shown: PageRecord<A>? = none) fails Refusal {
  claim succeeds
    == ((old self).can_reply(key, shown, :confirm)
      and (old self).answer_to(key) is some(kept)
      and (old self).takes(key, kept))
  claim identical(@answer_to(key), (old self).answer_to(key))
  claim if succeeds { @page(key)?.status is some(:answered(_)) }

  claim if succeeds { @has_taken_reply(old self, key, shown) }
  claim if fails refusal { @has_refused_reply(old self, key, shown, :confirm, refusal) }

  at = @reach(key)
  @check_shown(at, shown, is_repeat: false)
  answer = @live.pages[at].answer() else fail :nothing_to_confirm(key)
  @answer(key, answer)
}

// Leaves a reachable optional step blank, and moves on from it. Any answer that it had is erased.
// `shown` is as for `answer`.
pub fn Wizard.skip(edit self, key: StepKey, shown: PageRecord<A>? = none) fails Refusal {
  claim succeeds
    == ((old self).can_reply(key, shown, :skip) and (old self).page(key)?.is_required == false)
  claim if succeeds {
    @answer_to(key) is none and @page(key)?.status is some(:skipped)
  }

  claim if succeeds { @has_taken_reply(old self, key, shown) }
  claim if fails refusal { @has_refused_reply(old self, key, shown, :skip, refusal) }

  at = @reach(key)
  @check_shown(at, shown, is_repeat: @live.pages[at].answer() is none)
  if @live.pages[at].is_required { fail :not_optional(key) }
  @enter(at, none)
}

// Lists what `answer` would do to the route, or is refused as it would be.
pub fn Wizard.preview_answer(
  self,
  key: StepKey,
  take answer: A,
  shown: PageRecord<A>? = none,
) -> List<Difference<A>> fails Refusal {
  claim succeeds == (@can_reply(key, shown, :answer(old answer)) and @takes(key, old answer))

  var trial = copy self
  trial.answer(key, answer, shown)
  differences_between(@live.pages, trial.live.pages)
}

// Lists what `skip` would do to the route, or is refused as it would be.
pub fn Wizard.preview_skip(self, key: StepKey, shown: PageRecord<A>? = none) -> List<Difference<A>>
    fails Refusal {
  claim succeeds == (@can_reply(key, shown, :skip) and @page(key)?.is_required == false)

  var trial = copy self
  trial.skip(key, shown)
  differences_between(@live.pages, trial.live.pages)
}

// Whether a change is under way, or this is the review and there's a last one.
pub fn Wizard.can_cancel(self) -> Bool {
  claim result == (@is_changing() or (@current() is none and @change is not none))

  @change is some(change) and (change.is_under_way or @current() is none)
}

// Lists what the change did, by comparing the route that cancelling would leave with this one. It's
// empty if there's nothing to cancel.
pub fn Wizard.changes(self) -> List<Difference<A>> {
  entries = @entries_before_change() else return []
  differences_between(live_route(@form, entries).pages, @live.pages)
}

// Puts every answer, skip and mark back as it was when the change began, and forgets the change.
// Then it moves to the first page that isn't done, or else to the review.
//
// `shown` is the list from `changes` that they saw. If it's given, and the list now differs from
// it, the call is refused as out of date.
pub fn Wizard.cancel(edit self, shown: List<Difference<A>>? = none) fails Refusal {
  claim (fails :nothing_to_cancel) == not (old self).can_cancel()
  claim (fails :list_out_of_date)
    == ((old self).can_cancel() and shown is some(list) and list != (old self).changes())
  claim succeeds or fails :nothing_to_cancel | :list_out_of_date
  claim if fails { identical(self, old self) }
  claim if succeeds {
    @change is none
      and every slot: Slot { identical(@entries.get(slot), (old self).began_with(slot)) }
  }

  claim if succeeds { @current()?.status is not some(:answered(_) | :skipped) }

  entries = @entries_before_change() else fail :nothing_to_cancel
  if shown is some(list) and list != @changes() { fail :list_out_of_date }
  @entries = entries
  @change = none
  @live = live_route(@form, @entries)
  @cursor.trail.clear()
  @cursor.move_toward(@live.pages.size, @live.pages)
}

// Erases every answer and skip that's off the route, and the earlier values of dependencies, for
// good. It forgets the last change, even one that's under way. They stay on the same page, and an
// answer that's marked still has to be confirmed.
pub fn Wizard.erase_taken_back(edit self) {
  spec pages = (old @live).pages

  claim @change is none and identical(@cursor, old @cursor)
  claim keys_of(@live.pages) == keys_of(pages)
  claim every at, page in pages { @live.pages[at].looks_the_same_as(page) }
  claim holds_only_the_route(@entries, pages)

  // Wherever an answer is kept, it's one that the route shows.
  claim every slot, entry in @entries {
    shows(pages, slot.key(), entry.answer)
      and every key, answer in entry.based_on.by_key { shows(pages, key, some(answer)) }
  }

  proof dependencies_are_shown(filled(@form, @entries), pages)
  @entries = entries_on_route(@entries, @live.pages)
  @change = none
  @live = live_route(@form, @entries)
  proof all_pages_stay(
    filled(@form, old @entries),
    filled(@form, @entries),
    @form.parts,
    pages,
    @live.pages,
  )
}

// Returns to the previous page, passing over any that a change from the review did. Returns false
// on the first one.
pub fn Wizard.back(edit self) -> ignorable Bool {
  claim result == (old @cursor.position > 0)
  claim if result { @cursor.position < old @cursor.position }
  claim identical(@entries, old @entries) and identical(@change, old @change)

  @cursor.move_toward(@cursor.previous() else return false, @live.pages)
  true
}

// Opens a reachable step, as a "change" link on the review page does. Any unanswered optional steps
// before it are skipped.
pub fn Wizard.go_to(edit self, key: StepKey) fails Refusal {
  claim succeeds == (old self).can_open(key)
  claim if succeeds { @current()?.key == key }
  claim if fails { identical(self, old self) }
  claim keeps_answers(old @entries, @entries, except_for: none)
  claim @keeps_change(old self, repeated: none)

  @jump(@reach(key))
}

pub fn Wizard.go_to_review(edit self) fails Refusal {
  claim succeeds == can_pass((old self).route())
  claim if succeeds { @current() is none }
  claim if fails { identical(self, old self) }
  claim keeps_answers(old @entries, @entries, except_for: none)
  claim @keeps_change(old self, repeated: none)

  @check_way_to(@live.pages.size)
  @jump(@live.pages.size)
}

// The finished result, which has only the answers on the live route.
pub fn Wizard.finish(self) -> Answers<A> fails Refusal {
  claim succeeds == can_pass(@route())
  claim if succeeds {
    every key, _ in result.by_key {
      any page in @route() { page.key == key }
    }
  }

  claim if succeeds {
    every page in @route() { identical(result.by_key.get(page.key), page.answer()) }
  }

  // No application is sent with a required answer missing.
  claim if succeeds {
    every page in @route() { result.by_key.has(page.key) or not page.is_required }
  }

  @check_way_to(@live.pages.size)

  var by_key = Map<StepKey, A>()
  for at, page in @live.pages {
    invariant every key, answer in by_key { identical(@answer_to(key), some(answer)) }
    invariant every earlier in @live.pages[..at] {
      by_key.has(earlier.key) or earlier.answer() is none
    }

    if page.status is :answered(answer) { by_key[page.key] = answer }
  }

  Answers { by_key }
}
