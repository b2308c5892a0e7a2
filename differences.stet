// Compares two routes through one form, page by page.
import bytes { Bytes }
import json { Json }
import ./answers { StepKey }
import ./routes { Page }

pub type DifferenceKind =
  // The page has joined the route.
  | added
  // It has left the route.
  | removed
  // It has another answer. A blank counts as one.
  | changed
  // It has the same answer, but was done and now isn't.
  | reopened

// What happened to one page. The answers are fields, and not the values of a case, since JSON could
// then not tell a blank from an app's own optional answer.
pub data Difference<A: Owned + Copy + Equal> {
  key: StepKey,
  kind: DifferenceKind,
  before: A? = none,  // The answer that a page had, if it was removed or changed.
  after: A? = none,   // The answer that a page has, if it was changed.
}

pub Difference<A: Json> is Json
pub Difference<A: Bytes<For>> is Bytes

// The pages that differ, in the later route's order, and then those that only the earlier one has.
pub fn differences_between<A: Owned + Copy + Equal>(
  earlier: [Page<A>],
  later: [Page<A>],
) -> List<Difference<A>> {
  earlier_positions = positions_by_key(earlier)
  later_positions = positions_by_key(later)
  on_route = later.filter_map(page => {
    at = earlier_positions.get(page.key) else return Difference<A> { key: page.key, kind: :added }
    difference_between(earlier[at], page)
  })

  removed = earlier.filter(page => not later_positions.has(page.key))
  on_route
    + removed.map(page => Difference { key: page.key, kind: :removed, before: page.answer() })
}

fn difference_between<A: Owned + Copy + Equal>(was: Page<A>, page: Page<A>) -> Difference<A>? {
  if was.answer() != page.answer() {
    return Difference { key: page.key, kind: :changed, before: was.answer(), after: page.answer() }
  }

  if was.is_done() and not page.is_done() { return Difference { key: page.key, kind: :reopened } }
  none
}

fn positions_by_key<A: Owned + Copy + Equal>(pages: [Page<A>]) -> Map<StepKey, Size> {
  var positions = Map<StepKey, Size>()
  for at, page in pages { positions[page.key] = at }
  positions
}
