// A step on the live route, as an app is given it to draw.
//
// A page is where the code learns whom something is about. Apps read its fields, and the package
// uses `slot()` and `basis()`, which give the same facts in the shapes that are saved.
import ./answers { Answers, Given, StepKey }
import ./bases { Basis, StepLists }
import ./declared { Filled }
import ./records { PageRecord }
import ./slots { Slot }

pub type Status<A: Owned + Copy + Equal> =
  | unanswered
  | answered(A)
  | skipped
  // It was answered before these dependencies changed. Erasing takes the items out of the key of
  // one that's off the route.
  | needs_confirmation(answer: A, changed: List<StepKey>)
  // The form no longer takes the answer. It came from a draft, or its validator goes by the order
  // of a list that has been reordered.
  | invalid(answer: A, reason: Text)

// A step on the live route.
pub data Page<A: Owned + Copy + Equal> {
  key: StepKey,
  // The list that each of the key's items is in.
  lists: List<Text>,
  is_required: Bool,
  status: Status<A>,
  // The present answers to the steps that it depends on.
  dependencies: Answers<A>,
  // For each of those steps that's repeated, the list that each item in its keys is in.
  dependency_lists: StepLists,
}

// The answer to fill the page in with.
pub fn Page.answer(self) -> A? {
  match @status {
    :answered(answer) | :needs_confirmation(answer, _) | :invalid(answer, _) => answer
    :unanswered | :skipped => none
  }
}

// What the page shows. Keep it when you draw the page, and hand it in with the reply.
pub fn Page.record(self) -> PageRecord<A> { PageRecord<A>.of(self) }

// Which page this is, and whom it's about. What's entered on it is kept under this.
internal fn Page.slot(self) -> Slot { Slot { step: @key.step, items: @key.items, lists: @lists } }

// What an answer that's given on this page is based on.
internal fn Page.basis(self) -> Basis<A> {
  Basis { by_key: @dependencies.by_key, lists: @dependency_lists }
}

internal fn Page.given(self) -> Given<A>? { Given { key: @key, answer: try @answer() } }

pub fn Page.is_done(self) -> Bool { @status is :answered(_) | :skipped }

// Whether this page has to be dealt with before any later one can be reached.
pub fn Page.is_blocking(self) -> Bool {
  match @status {
    :unanswered => @is_required
    // Passing even an optional one would either keep a doubtful answer or lose it.
    :needs_confirmation(_, _) | :invalid(_, _) => true
    :answered(_) | :skipped => false
  }
}

// Whether two pages are the same, apart from what has been entered on them.
internal spec fn Page.asks_the_same_as(self, other: Page<A>) -> Bool {
  @key == other.key
    and @is_required == other.is_required
    and identical(@dependencies, other.dependencies)
    and identical(@dependency_lists, other.dependency_lists)
}

// Whether two pages are the same, apart from the details of a mark or an objection.
internal spec fn Page.looks_the_same_as(self, other: Page<A>) -> Bool {
  @asks_the_same_as(other) and identical(@answer(), other.answer()) and match @status {
    :unanswered => other.status is :unanswered
    :answered(_) => other.status is :answered(_)
    :skipped => other.status is :skipped
    :needs_confirmation(_, _) => other.status is :needs_confirmation(_, _)
    :invalid(_, _) => other.status is :invalid(_, _)
  }
}

// Whether a page has the slot that the form gives it, and tells the truth about what's in that.
internal spec fn Page.reflects(self, filled: Filled<A>) -> Bool {
  if @slot() != filled.index.slot(@key) { return false }
  entry = filled.entry(@key) else return @status is :unanswered
  is_current = entry.is_current(self)
  match @status {
    :unanswered => entry.answer is none and (@is_required or not is_current)
    :skipped => entry.answer is none and is_current and not @is_required
    :answered(answer) | :invalid(answer, _) => identical(entry.answer, some(answer)) and is_current
    :needs_confirmation(answer, changed) => identical(entry.answer, some(answer))
      and not is_current
      and every key: StepKey { changed.has(key) == entry.has_changed(key, self) }
  }
}
