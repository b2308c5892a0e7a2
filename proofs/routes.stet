part of routes

// Picking pages by their positions gives the same answers as searching the whole route.
proof fn picks_what_is_seen<A: Owned + Copy + Equal>(
  filled: Filled<A>,
  pages: [Page<A>],
  positions: [Size],
  ids: [Text],
  subject: Subject,
) {
  require every page in pages { page.reflects(filled) }
  require positions.strictly_sorted((a, b) => a < b)
  require every at in positions { at < pages.size }
  require every at, page in pages {
    positions.has(at) == (ids.has(page.key.step) and filled.agrees_with(page.key, subject))
  }

  claim identical(
    positions.filter_map(at => pages.get(at)?.given()),
    answers_among(filled.seen(keys_of(pages), subject), ids),
  )

  if pages.last() is some(last) {
    earlier = pages[..pages.size - 1]
    is_picked = positions.has(earlier.size)
    rest = if is_picked { positions[..positions.size - 1] } else { positions }
    prove if is_picked { positions[positions.size - 1] == earlier.size }
    picks_what_is_seen(filled, earlier, rest, ids, subject)
    prove identical(
      rest.filter_map(at => pages.get(at)?.given()),
      rest.filter_map(at => earlier.get(at)?.given()),
    )
    prove keys_of(pages) == keys_of(earlier) + [last.key]
    prove identical(last.given(), filled.given(last.key))
    prove identical(
      filled.seen(keys_of(pages), subject),
      filled.seen(keys_of(earlier), subject) + filled.seen([last.key], subject),
    )
  }
}
