part of wizard

// A reply leaves the route as it was up to its own page. The pages that someone was allowed to pass
// on the way are all done, once the unanswered ones are skipped.
proof fn passed_pages_are_done<A: Owned + Copy + Equal>(
  before: Filled<A>,
  after: Filled<A>,
  parts: [Part<A>],
  pages: [Page<A>],
  new_pages: [Page<A>],
  replied: Int,
) {
  require 0 <= replied < pages.size, can_pass(pages[..replied])
  require before.differs_only_at(after, pages[replied].key)
  require keys_of(pages) == before.route(parts), keys_of(new_pages) == after.route(parts)
  require is_true_to(pages, before), is_true_to(new_pages, after)
  require every page in pages[..replied] {
    page.key != pages[replied].key and is_passed(page, before, after)
  }

  claim replied < new_pages.size and new_pages[replied].asks_the_same_as(pages[replied])
  claim every at in 0..replied { new_pages[at].key == pages[at].key }
  claim is_done_before(new_pages, replied)

  earlier_pages_stay(before, after, pages[replied].key, parts, pages, new_pages, replied + 1)
}

// A reply doesn't touch a later page's entry, so only its dependencies can have reopened it.
proof fn later_page_stays_done<A: Owned + Copy + Equal>(
  before: Filled<A>,
  after: Filled<A>,
  pages: [Page<A>],
  new_pages: [Page<A>],
  replied: Int,
  later: Int,
) {
  require 0 <= replied < min(pages.size, new_pages.size), identical(before.index, after.index)
  require is_true_to(pages, before), is_true_to(new_pages, after)
  require keys_of(new_pages).all_distinct(key => key)
  require every at in 0..replied + 1 { new_pages[at].key == pages[at].key }
  require every key: StepKey {
    identical(after.entry(key), before.entry(key))
      or key == pages[replied].key
      or any page in pages[..replied] { page.key == key }
  }

  claim if replied < later < new_pages.size
      and pages.find_where(page => page.key == new_pages[later].key) is some(was)
      and pages[was].is_done()
      and identical(pages[was].dependencies, new_pages[later].dependencies) {
    new_pages[later].is_done()
  }
}

spec fn is_true_to<A: Owned + Copy + Equal>(pages: [Page<A>], state: Filled<A>) -> Bool {
  state.explains(pages) and every page in pages { page.reflects(state) }
}

// A page only depends on answers that the route shows.
proof fn dependencies_are_shown<A: Owned + Copy + Equal>(state: Filled<A>, pages: [Page<A>]) {
  require is_true_to(pages, state)
  claim every page in pages {
    every key, answer in page.dependencies.by_key { shows(pages, key, some(answer)) }
  }

  prove every at, page in pages {
    every key, answer in page.dependencies.by_key { shows(pages, key, some(answer)) }
  } by {
    before = keys_of(pages)[..at]
    prove state.explains_page(page, before)
    if state.index.scopes.get(page.key.step) is some(lists) {
      seen = state.seen(before, Subject { lists, items: page.key.items })
      prove every each in seen { shows(pages, each.key, some(each.answer)) }
      prove any each in seen { each.key == key and identical(each.answer, answer) }
    }
  }
}
