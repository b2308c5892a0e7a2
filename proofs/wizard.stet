part of wizard

// The pages that someone was allowed to pass are all done, once the unanswered ones are skipped.
proof fn passed_pages_are_done<A: Owned + Copy + Equal>(
  before: Filled<A>,
  after: Filled<A>,
  pages: [Page<A>],
  new_pages: [Page<A>],
  count: Int,
) {
  require 0 <= count <= min(pages.size, new_pages.size), can_pass(pages[..count])
  require identical(before.index, after.index)
  require is_true_to(pages, before), is_true_to(new_pages, after)
  require every at in 0..count {
    new_pages[at].asks_the_same_as(pages[at])
      and is_passed(pages[at], before.entries, after.entries)
  }

  claim is_done_before(new_pages, count)
}

// A reply doesn't touch a later page's entry, so only its dependencies can have reopened it.
proof fn later_page_stays_done<A: Owned + Copy + Equal>(
  before: Filled<A>,
  after: Filled<A>,
  pages: [Page<A>],
  new_pages: [Page<A>],
  replied: Int,
  later: Int,
) {
  require 0 <= replied < min(pages.size, new_pages.size), identical(before.index, after.index)
  require is_true_to(pages, before), is_true_to(new_pages, after)
  require keys_of(new_pages).all_distinct(key => key)
  require every at in 0..replied + 1 { new_pages[at].key == pages[at].key }
  require every key: StepKey {
    identical(after.entry(key), before.entry(key))
      or key == pages[replied].key
      or any page in pages[..replied] { page.key == key }
  }

  claim if replied < later < new_pages.size
      and pages.find_where(page => page.key == new_pages[later].key) is some(was)
      and pages[was].is_done()
      and identical(pages[was].dependencies, new_pages[later].dependencies) {
    new_pages[later].is_done()
  }
}

spec fn is_true_to<A: Owned + Copy + Equal>(pages: [Page<A>], state: Filled<A>) -> Bool {
  state.explains(pages) and every page in pages { page.reflects(state) }
}

// A page only depends on answers that the route shows.
proof fn dependencies_are_shown<A: Owned + Copy + Equal>(state: Filled<A>, pages: [Page<A>]) {
  require is_true_to(pages, state)
  claim every page in pages {
    every key, answer in page.dependencies.by_key { shows(pages, key, some(answer)) }
  }

  prove every at, page in pages {
    every key, answer in page.dependencies.by_key { shows(pages, key, some(answer)) }
  } by {
    before = keys_of(pages)[..at]
    prove state.explains_page(page, before)
    if state.index.scopes.get(page.key.step) is some(lists) {
      seen = state.seen(before, Subject { lists, items: page.key.items })
      prove every each in seen { shows(pages, each.key, some(each.answer)) }

      // The dependency is one of the answers that the page sees.
      prove any each in seen { each.key == key and identical(each.answer, answer) }
    }
  }
}
