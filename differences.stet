// Compares two routes through one form, page by page.
import bytes { Bytes }
import json { Json }
import ./answers { StepKey }
import ./pages { Page }

pub type DifferenceKind =
  // The page has joined the route.
  | added
  // It has left the route.
  | removed
  // It has another answer. A blank counts as one.
  | changed
  // It has the same answer, but was done and now isn't.
  | reopened

// What happened to one page. The answers are fields, and not the values of a case, since JSON could
// then not tell a blank from an app's own optional answer.
pub data Difference<A: Owned + Copy + Equal> {
  key: StepKey,
  kind: DifferenceKind,
  before: A? = none,  // The answer that a page had, if it was removed or changed.
  after: A? = none,   // The answer that a page has, if it was changed.
}

pub Difference<A: Json> is Json
pub Difference<A: Bytes<For>> is Bytes

// The pages that differ, in the later route's order, and then those that only the earlier one has.
pub fn differences_between<A: Owned + Copy + Equal>(
  earlier: [Page<A>],
  later: [Page<A>],
) -> List<Difference<A>> {
  // As a `proved require` on a pub function, this condition would be every app's to prove.
  claim if earlier.all_distinct(page => page.key) and later.all_distinct(page => page.key) {
    are_just_the_differences(result, earlier, later)
  }

  earlier_positions = positions_by_key(earlier)
  later_positions = positions_by_key(later)
  on_route = later.filter_map(page => {
    at = earlier_positions.get(page.key) else return Difference<A> { key: page.key, kind: :added }
    difference_between(earlier[at], page)
  })

  removed = earlier.filter(page => not later_positions.has(page.key))
  on_route
    + removed.map(page => Difference { key: page.key, kind: :removed, before: page.answer() })
}

fn difference_between<A: Owned + Copy + Equal>(was: Page<A>, page: Page<A>) -> Difference<A>? {
  if was.answer() != page.answer() {
    return Difference { key: page.key, kind: :changed, before: was.answer(), after: page.answer() }
  }

  if was.is_done() and not page.is_done() { return Difference { key: page.key, kind: :reopened } }
  none
}

fn positions_by_key<A: Owned + Copy + Equal>(pages: [Page<A>]) -> Map<StepKey, Size> {
  claim every key, at in result { at < pages.size and pages[at].key == key }
  claim every page in pages { result.has(page.key) }

  var positions = Map<StepKey, Size>()
  for at, page in pages { positions[page.key] = at }
  positions
}

// Whether a list says all that's true of two routes, and nothing else, and names no page twice.
pub spec fn are_just_the_differences<A: Owned + Copy + Equal>(
  list: [Difference<A>],
  earlier: [Page<A>],
  later: [Page<A>],
) -> Bool {
  opaque

  (every each in list { each.is_true_of(earlier, later) })
    and list.all_distinct(each => each.key)
    and (every page in later { is_on(earlier, page.key) or names(list, page.key) })
    and (every was in earlier { is_on(later, was.key) or names(list, was.key) })
    and every was in earlier {
      every page in later {
        if was.key == page.key
            and (was.answer() != page.answer() or (was.is_done() and not page.is_done())) {
          names(list, page.key)
        }
      }
    }
}

spec fn Difference.is_true_of(self, earlier: [Page<A>], later: [Page<A>]) -> Bool {
  match @kind {
    :added => is_on(later, @key) and not is_on(earlier, @key) and @before is none and @after is none
    :removed => not is_on(later, @key)
      and @after is none
      and any was in earlier { was.key == @key and identical(was.answer(), @before) }
    :changed => @before != @after
      and (any was in earlier { was.key == @key and identical(was.answer(), @before) })
      and any page in later { page.key == @key and identical(page.answer(), @after) }
    :reopened => @before is none and @after is none and any was in earlier {
      any page in later {
        was.key == @key
          and page.key == @key
          and was.answer() == page.answer()
          and was.is_done()
          and not page.is_done()
      }
    }
  }
}

spec fn is_on<A: Owned + Copy + Equal>(pages: [Page<A>], key: StepKey) -> Bool {
  any page in pages { page.key == key }
}

spec fn names<A: Owned + Copy + Equal>(list: [Difference<A>], key: StepKey) -> Bool {
  any each in list { each.key == key }
}
