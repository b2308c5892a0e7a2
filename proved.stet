// This file is only here for the proofs, and the package's users can't import it.
import ./answers { Answers, StepKey }
import ./bases { has_lists_of }
import ./declared { Filled, Subject, keeps_earlier_parts, keys_of }
import ./differences { Difference, are_just_the_differences, differences_between }
import ./forms { Form, Part, Step }
import ./pages { Page }
import ./routes { Entry, live_route }
import ./slots { Slot }
import ./upgrades { predates_basis_lists }
import ./wizard { Draft, PageRecord, Refusal, Wizard }

// A step that has no condition is always asked, and is required if the form says so.
pub proof fn no_plain_step_is_left_out(
  form: Form<Int>,
  entries: Map<Slot, Entry<Int>>,
  at: Size,
  step: Step<Int>,
) {
  require identical(form.parts.get(at), some(Part<Int>.step(step))) and step.when is :always
  claim if live_route(form, entries) returns route {
    any page in route.pages {
      page.key == StepKey { step: step.id } and page.is_required == step.is_required
    }
  }

  filled = Filled<Int> { index: form.index, entries }
  keeps_earlier_parts(filled, form.parts, at + 1)
  prove filled.route(form.parts[..at + 1])
    == filled.route(form.parts[..at]) + [StepKey { step: step.id }]
}

// A page never depends on an answer that's set aside, or on one about another person.
pub proof fn answers_are_kept_apart(
  form: Form<Int>,
  entries: Map<Slot, Entry<Int>>,
  at: Size,
  key: StepKey,
) {
  spec pages = live_route(form, entries).pages
  spec page = pages[at]
  spec scopes = form.index.scopes

  require at < pages.size and page.dependencies.by_key.has(key)

  claim keys_of(pages)[..at].has(key)
  claim page.dependencies.by_key.get(key) == entries.get(form.index.slot(key))?.answer
  claim every own, list in scopes[page.key.step] {
    every other, shared in scopes[key.step] {
      if list == shared { page.key.items.get(own) == key.items.get(other) }
    }
  }

  filled = Filled<Int> { index: form.index, entries }
  before = keys_of(pages)[..at]
  subject = Subject { lists: scopes[page.key.step], items: page.key.items }
  prove filled.explains_page(page, before)
  prove any each in filled.seen(before, subject) {
    each.key == key and each.answer == page.dependencies.by_key.get(key)
  }
}

// Whichever forms the entries were made under, a page only has an answer that was given about the
// same items of the same lists.
pub proof fn answers_stay_with_their_lists(
  form: Form<Int>,
  entries: Map<Slot, Entry<Int>>,
  at: Size,
) {
  spec pages = live_route(form, entries).pages
  spec key = pages[at].key

  require at < pages.size

  claim pages[at].answer()
    == entries.get(Slot {
      step: key.step,
      items: key.items,
      lists: form.index.scopes[key.step],
    })?.answer
}

// A page that has just been drawn is never out of date, whichever call replies to it.
pub fn takes_a_fresh_page(session: Wizard<Int>, at: Size, answer: Int) -> Bool {
  require at < session.route().size
  claim result

  page = session.route()[at]
  var answered = copy session, confirmed = copy session, skipped = copy session
  answered.answer(page.key, answer, page.record()) catch refusal {
    if refusal is :out_of_date(_, _) { return false }
  }

  confirmed.confirm(page.key, page.record()) catch refusal {
    if refusal is :out_of_date(_, _) { return false }
  }

  skipped.skip(page.key, page.record()) catch refusal {
    if refusal is :out_of_date(_, _) { return false }
  }

  true
}

pub type Reply = answer(Int) | confirm | skip

// Whether a reply is accepted, when the app hands in the record of the page that it came from.
fn is_accepted(session: Wizard<Int>, drawn: Page<Int>, reply: Reply) -> Bool {
  var after = copy session
  {
    match reply {
      :answer(answer) => after.answer(drawn.key, answer, drawn.record())
      :confirm => after.confirm(drawn.key, drawn.record())
      :skip => after.skip(drawn.key, drawn.record())
    }
  } catch _ {
    return false
  }

  true
}

// However old a page is, a reply from it never confirms, replaces or erases an answer that it
// didn't show.
pub proof fn unseen_answers_are_spared(
  session: Wizard<Int>,
  at: Size,
  drawn: Page<Int>,
  reply: Reply,
) {
  require at < session.route().size and session.route()[at].key == drawn.key
  claim if is_accepted(session, drawn, reply) and session.route()[at].answer() is some(present) {
    drawn.answer() == present or reply == :answer(present)
  }
}

// Whichever form a page was drawn under, a reply from it is only accepted about the same items of
// the same lists.
pub fn replies_stay_with_their_lists(
  earlier: Form<Int>,
  entries: Map<Slot, Entry<Int>>,
  at: Size,
  later: Form<Int>,
  draft: Draft<Int>,
  reply: Reply,
) -> ProofOnly<Bool> {
  claim result

  pages = live_route(earlier, entries).pages
  drawn = pages.get(at) else return proof_only(true)
  if not is_accepted(Wizard.resume(later, draft), drawn, reply) { return proof_only(true) }
  proof_only(later.index.slot(drawn.key) == earlier.index.slot(drawn.key))
}

// An answer that's given under one form only counts as done under another if what it depends on is
// still about the same items of the same lists. The draft may hold any answers about the others.
pub fn answers_do_not_stand_for_someone_else(
  earlier: Form<Int>,
  draft: Draft<Int>,
  key: StepKey,
  answer: Int,
  later: Form<Int>,
  at: Size,
  dependency: StepKey,
) -> ProofOnly<Bool> {
  claim result

  var session = Wizard.resume(earlier, draft)
  session.answer(key, answer) catch _ { return proof_only(true) }
  spec slot = earlier.index.slot(key)
  prove session.entry(slot) is some(entry)
    and has_lists_of(entry.based_on.lists, entry.based_on.by_key, earlier.index.scopes)
  prove session.entry(slot) is some(entry) and not predates_basis_lists(entry.based_on)

  resumed = Wizard.resume(later, session.draft())
  page = resumed.route().get(at) else return proof_only(true)
  if page.key != key or page.lists != earlier.index.lists_around(key.step) or not page.is_done() {
    return proof_only(true)
  }

  prove later.index.slot(page.key) == slot
  prove identical(resumed.entry(slot), session.entry(slot))
  prove resumed.entry(slot) is some(entry) and entry.is_current(page)
  if not page.dependencies.by_key.has(dependency) or dependency.items.is_empty() {
    return proof_only(true)
  }

  prove session.entry(slot)?.based_on.by_key.has(dependency) == true
  prove has_lists_of(page.dependency_lists, page.dependencies.by_key, later.index.scopes)
  prove session.entry(slot)?.based_on.lists.get(dependency.step)
    == earlier.index.slot(dependency).lists
  prove session.entry(slot)?.based_on.lists.get(dependency.step)
    == later.index.slot(dependency).lists
  proof_only(later.index.slot(dependency) == earlier.index.slot(dependency))
}

// The list tells just what cancelling then does, and is never out of date when it's fresh.
pub fn lists_what_cancelling_does(session: Wizard<Int>) -> ProofOnly<Bool> {
  claim result

  list = session.changes()
  var cancelled = copy session
  cancelled.cancel(copy list) catch _ {
    return proof_only(not session.can_cancel() and list.is_empty())
  }

  proof_only(are_just_the_differences(list, cancelled.route(), session.route()))
}

// A preview tells just what its call then does, or gives the same refusal.
pub fn previews_an_answer(
  session: Wizard<Int>,
  key: StepKey,
  answer: Int,
  shown: PageRecord<Int>?,
) -> ProofOnly<Bool> {
  claim result

  var after = copy session, refused: Refusal? = none
  after.answer(key, answer, shown) catch refusal { refused = refusal }
  list = session.preview_answer(key, answer, shown) catch refusal {
    return proof_only(refused == refusal)
  }

  prove identical(list, differences_between(session.route(), after.route()))
  proof_only(refused is none and are_just_the_differences(list, session.route(), after.route()))
}

pub fn previews_a_skip(
  session: Wizard<Int>,
  key: StepKey,
  shown: PageRecord<Int>?,
) -> ProofOnly<Bool> {
  claim result

  var after = copy session, refused: Refusal? = none
  after.skip(key, shown) catch refusal { refused = refusal }
  list = session.preview_skip(key, shown) catch refusal { return proof_only(refused == refusal) }
  prove identical(list, differences_between(session.route(), after.route()))
  proof_only(refused is none and are_just_the_differences(list, session.route(), after.route()))
}

// Erasing leaves nothing to come back, and neither lets anyone past a page nor stops them.
pub fn erases_just_what_was_taken_back(session: Wizard<Int>) -> Bool {
  claim result

  var erased = copy session
  erased.erase_taken_back()
  erased.set_aside().is_empty()
    and not erased.can_cancel()
    and erased.current()?.key == session.current()?.key
    and erased.reachable().size == session.reachable().size
    and erased.can_finish() == session.can_finish()
}

// What a function can see of some answers, which includes their order.
pub type Seen = List<MapEntry<StepKey, Int>>

// A claim is proved for the functions that the package stores in a form. These look up all of their
// input in a table, so they can return anything, and the claims can't rely on how an app's
// validators, lists or conditions come out.
pub fn arbitrary_step(
  objections: Map<Int, Map<Seen, Text>>,
  lists: Map<Int, List<Text>>,
  matching: Set<Int>,
  passing: Set<Seen>,
) -> Step<Int> {
  Step {
    id: "step",
    when: :any_of([
      :matches("earlier", is_among(_, matching)),
      :computed(["earlier"], are_among(_, passing)),
    ]),
    validate: objection_in(_, _, objections),
    items: items_in(_, lists),
  }
}

fn is_among(answer: Int, matching: Set<Int>) -> Bool { matching.has(answer) }

fn are_among(given: Answers<Int>, passing: Set<Seen>) -> Bool {
  passing.has(given.by_key.entry_list())
}

fn objection_in(answer: Int, given: Answers<Int>, objections: Map<Int, Map<Seen, Text>>) -> Text? {
  (try objections.get(answer)).get(given.by_key.entry_list())
}

fn items_in(answer: Int, lists: Map<Int, List<Text>>) -> List<Text> { lists.get(answer) else [] }

// A generic function is proved for the types that it's called with. This has each of them proved
// here, where the functions above are among those that a form may hold.
pub fn make_every_call(
  take parts: List<Part<Int>>,
  key: StepKey,
  answer: Int,
  shown: PageRecord<Int>?,
  list: List<Difference<Int>>?,
) -> Int? {
  form = Form.new(parts)
  var session = Wizard.resume(form, Wizard.new(form).draft())
  session.answer(key, answer, shown)
  session.confirm(key, shown)
  session.skip(key, shown)
  session.cancel(list)
  session.erase_taken_back()
  session.go_to(key)
  session.back()
  session.go_to_review()
  _ = (session.reachable(), session.set_aside(), session.progress(), session.can_finish())
  session.finish().get(key.step, key.items)
}
