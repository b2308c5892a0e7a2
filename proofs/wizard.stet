part of wizard

// The pages that someone was allowed to pass are all done, once the unanswered ones are skipped.
proof fn passed_pages_are_done<A: Owned + Copy + Equal>(
  before: Filled<A>,
  after: Filled<A>,
  pages: [Page<A>],
  new_pages: [Page<A>],
  count: Int,
) {
  require 0 <= count <= min(pages.size, new_pages.size), can_pass(pages[..count])
  require identical(before.index, after.index), before.explains(pages), after.explains(new_pages)
  require every page in pages { page.reflects(before) }
  require every page in new_pages { page.reflects(after) }
  require every at in 0..count {
    new_pages[at].asks_the_same_as(pages[at]) and is_passed(pages[at], before, after)
  }

  claim is_done_before(new_pages, count)
}

// A page only depends on answers that the route shows.
proof fn dependencies_are_shown<A: Owned + Copy + Equal>(state: Filled<A>, pages: [Page<A>]) {
  require state.explains(pages), every page in pages { page.reflects(state) }
  claim every page in pages {
    every key, answer in page.dependencies.by_key { shows(pages, key, some(answer)) }
  }

  prove every at, page in pages {
    every key, answer in page.dependencies.by_key { shows(pages, key, some(answer)) }
  } by {
    before = keys_of(pages)[..at]
    prove state.explains_page(page, before)
    if state.index.scopes.get(page.key.step) is some(lists) {
      seen = state.seen(before, Subject { lists, items: page.key.items })
      prove every each in seen { shows(pages, each.key, some(each.answer)) }
      prove any each in seen { each.key == key and identical(each.answer, answer) }
    }
  }
}
