// The laws that the package's users rely on, where a law takes more than one call or form to state.
// They cover the route, whom an answer is about, replies from old pages, lists of differences and
// erasing. What one call guarantees is claimed on that call, in wizard.stet.
//
// This file is only proved. It's never run, and an app can't import it.

part proofs/scaffolding

import ./answers { Answers, StepKey }
import ./bases { has_lists_of }
import ./declared { Filled, Subject, keeps_earlier_parts, keys_of }
import ./differences { Difference, are_just_the_differences, differences_between }
import ./forms { Form, Part, Step }
import ./pages { Page }
import ./routes { Entry, live_route }
import ./slots { Slot }
import ./upgrades { predates_basis_lists }
import ./wizard { Draft, PageRecord, Refusal, Reply, Wizard }

// The route

// A step that has no condition is always asked, and is required if the form says so.
pub proof fn no_plain_step_is_left_out(
  form: Form<Int>,
  entries: Map<Slot, Entry<Int>>,
  at: Size,
  step: Step<Int>,
) {
  require identical(form.parts.get(at), some(Part<Int>.step(step))) and step.when is :always
  claim if live_route(form, entries) returns route {
    any page in route.pages {
      page.key == StepKey { step: step.id } and page.is_required == step.is_required
    }
  }

  filled = Filled<Int> { index: form.index, entries }
  keeps_earlier_parts(filled, form.parts, at + 1)
  prove filled.route(form.parts[..at + 1])
    == filled.route(form.parts[..at]) + [StepKey { step: step.id }]
}

// Whom an answer is about

// A page never depends on an answer that's set aside, or on one about another person.
pub proof fn answers_are_kept_apart(
  form: Form<Int>,
  entries: Map<Slot, Entry<Int>>,
  at: Size,
  key: StepKey,
) {
  spec pages = live_route(form, entries).pages
  spec page = pages[at]
  spec scopes = form.index.scopes

  require at < pages.size and page.dependencies.by_key.has(key)

  claim keys_of(pages)[..at].has(key)
  claim page.dependencies.by_key.get(key) == entries.get(form.index.slot(key))?.answer
  claim every own, list in scopes[page.key.step] {
    every other, shared in scopes[key.step] {
      if list == shared { page.key.items.get(own) == key.items.get(other) }
    }
  }

  filled = Filled<Int> { index: form.index, entries }
  before = keys_of(pages)[..at]
  subject = Subject { lists: scopes[page.key.step], items: page.key.items }
  prove filled.explains_page(page, before)
  prove any each in filled.seen(before, subject) {
    each.key == key and each.answer == page.dependencies.by_key.get(key)
  }
}

// Whichever forms the entries were made under, a page only has an answer that was given about the
// same items of the same lists.
pub proof fn answers_stay_with_their_lists(
  form: Form<Int>,
  entries: Map<Slot, Entry<Int>>,
  at: Size,
) {
  spec pages = live_route(form, entries).pages
  spec key = pages[at].key

  require at < pages.size

  claim pages[at].answer()
    == entries.get(Slot {
      step: key.step,
      items: key.items,
      lists: form.index.scopes[key.step],
    })?.answer
}

// An answer that's given under one form only counts as done under another if what it depends on is
// still about the same items of the same lists. The draft may hold any answers about the others.
pub fn answers_do_not_stand_for_someone_else(
  earlier: Form<Int>,
  draft: Draft<Int>,
  key: StepKey,
  answer: Int,
  later: Form<Int>,
  at: Size,
  dependency: StepKey,
) -> ProofOnly<Bool> {
  claim result

  var session = Wizard.resume(earlier, draft)
  session.answer(key, answer) catch _ { return proof_only(true) }
  spec slot = earlier.index.slot(key)
  prove session.entry(slot) is some(entry)
    and has_lists_of(entry.based_on.lists, entry.based_on.by_key, earlier.index.scopes)
  prove session.entry(slot) is some(entry) and not predates_basis_lists(entry.based_on)

  resumed = Wizard.resume(later, session.draft())
  page = resumed.route().get(at) else return proof_only(true)
  if page.key != key or page.lists != earlier.index.lists_around(key.step) or not page.is_done() {
    return proof_only(true)
  }

  prove later.index.slot(page.key) == slot
  prove identical(resumed.entry(slot), session.entry(slot))
  prove resumed.entry(slot) is some(entry) and entry.is_current(page)
  if not page.dependencies.by_key.has(dependency) or dependency.items.is_empty() {
    return proof_only(true)
  }

  prove session.entry(slot)?.based_on.by_key.has(dependency) == true
  prove has_lists_of(page.dependency_lists, page.dependencies.by_key, later.index.scopes)
  prove session.entry(slot)?.based_on.lists.get(dependency.step)
    == earlier.index.slot(dependency).lists
  prove session.entry(slot)?.based_on.lists.get(dependency.step)
    == later.index.slot(dependency).lists
  proof_only(later.index.slot(dependency) == earlier.index.slot(dependency))
}

// Replies from old pages

// A page that has just been drawn is never out of date, whichever call replies to it.
pub fn takes_a_fresh_page(session: Wizard<Int>, at: Size, reply: Reply<Int>) -> Bool {
  require at < session.route().size
  claim result

  refusal_of(session, session.route()[at], reply) is not some(:out_of_date(_, _))
}

// However old a page is, a reply from it never confirms, replaces or erases an answer that it
// didn't show.
pub proof fn unseen_answers_are_spared(
  session: Wizard<Int>,
  at: Size,
  drawn: Page<Int>,
  reply: Reply<Int>,
) {
  require at < session.route().size and session.route()[at].key == drawn.key
  claim if refusal_of(session, drawn, reply) returns refusal {
    if refusal is none and session.route()[at].answer() is some(present) {
      drawn.answer() == present or reply == :answer(present)
    }
  }
}

// Whichever form a page was drawn under, a reply from it is only accepted about the same items of
// the same lists.
pub fn replies_stay_with_their_lists(
  earlier: Form<Int>,
  entries: Map<Slot, Entry<Int>>,
  at: Size,
  later: Form<Int>,
  draft: Draft<Int>,
  reply: Reply<Int>,
) -> ProofOnly<Bool> {
  claim result

  pages = live_route(earlier, entries).pages
  drawn = pages.get(at) else return proof_only(true)
  if refusal_of(Wizard.resume(later, draft), drawn, reply) is not none { return proof_only(true) }
  proof_only(later.index.slot(drawn.key) == earlier.index.slot(drawn.key))
}

// Replies from a page, as an app that hands in its record does, and returns any refusal.
fn refusal_of(session: Wizard<Int>, drawn: Page<Int>, reply: Reply<Int>) -> Refusal? {
  var after = copy session
  {
    match reply {
      :answer(answer) => after.answer(drawn.key, answer, drawn.record())
      :confirm => after.confirm(drawn.key, drawn.record())
      :skip => after.skip(drawn.key, drawn.record())
    }
  } catch refusal {
    return refusal
  }

  none
}

// Lists of differences

// The list tells just what cancelling then does, and is never out of date when it's fresh.
pub fn lists_what_cancelling_does(session: Wizard<Int>) -> ProofOnly<Bool> {
  claim result

  list = session.changes()
  var cancelled = copy session
  cancelled.cancel(copy list) catch _ {
    return proof_only(not session.can_cancel() and list.is_empty())
  }

  proof_only(are_just_the_differences(list, cancelled.route(), session.route()))
}

// A preview tells just what its call then does, or gives the same refusal.
pub fn previews_an_answer(
  session: Wizard<Int>,
  key: StepKey,
  answer: Int,
  shown: PageRecord<Int>?,
) -> ProofOnly<Bool> {
  claim result

  var after = copy session, refused: Refusal? = none
  after.answer(key, answer, shown) catch refusal { refused = refusal }
  list = session.preview_answer(key, answer, shown) catch refusal {
    return proof_only(refused == refusal)
  }

  prove identical(list, differences_between(session.route(), after.route()))
  proof_only(refused is none and are_just_the_differences(list, session.route(), after.route()))
}

pub fn previews_a_skip(
  session: Wizard<Int>,
  key: StepKey,
  shown: PageRecord<Int>?,
) -> ProofOnly<Bool> {
  claim result

  var after = copy session, refused: Refusal? = none
  after.skip(key, shown) catch refusal { refused = refusal }
  list = session.preview_skip(key, shown) catch refusal { return proof_only(refused == refusal) }
  prove identical(list, differences_between(session.route(), after.route()))
  proof_only(refused is none and are_just_the_differences(list, session.route(), after.route()))
}

// Erasing

// Erasing leaves nothing to come back, and neither lets anyone past a page nor stops them.
pub fn erases_just_what_was_taken_back(session: Wizard<Int>) -> Bool {
  claim result

  var erased = copy session
  erased.erase_taken_back()
  erased.set_aside().is_empty()
    and not erased.can_cancel()
    and erased.current()?.key == session.current()?.key
    and erased.reachable().size == session.reachable().size
    and erased.can_finish() == session.can_finish()
}
