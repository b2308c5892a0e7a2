// Remembers the steps that a walk through a form has met, and finds them again by their items.
import ./answers { StepKey }

pub data Visit {
  items: Frozen<List<Text>>,  // This is shared, since every lookup copies the visits that it finds.
  position: Size?,            // This is none if the step is off the route.
  // Whether its answer may change as the remaining steps are done.
  is_open: Bool,
}

// pay[ann][acme] is also listed under pay[ann] and pay, so that finding one item's answers doesn't
// mean searching every item's.
pub type Visits { by_prefix: Map<StepKey, List<Visit>> = Map() }
  claim every prefix: StepKey {
    every visit: Visit {
      is_listed(@by_prefix, prefix, visit)
        == (is_listed(@by_prefix, StepKey { step: prefix.step }, visit)
          and prefix.items.is_prefix_of(visit.items))
    }
  }

spec fn is_listed(by_prefix: Map<StepKey, List<Visit>>, prefix: StepKey, visit: Visit) -> Bool {
  by_prefix.get(prefix) is some(visits) and visits.has(visit)
}

pub spec fn Visits.has(self, id: Text, visit: Visit) -> Bool {
  is_listed(@by_prefix, StepKey { step: id }, visit)
}

pub fn Visits.new() -> Visits {
  claim every id: Text {
    every visit: Visit { not result.has(id, visit) }
  }

  Visits {}
}

pub fn Visits.add(edit self, id: Text, visit: Visit) {
  claim every step: Text {
    every other: Visit {
      @has(step, other) == ((old self).has(step, other) or (step == id and other == visit))
    }
  }

  for depth in 0..visit.items.size + 1 {
    invariant every prefix: StepKey {
      every other: Visit {
        is_listed(@by_prefix, prefix, other)
          == (is_listed(old @by_prefix, prefix, other)
            or (other == visit
              and prefix.step == id
              and prefix.items.size < depth
              and prefix.items.is_prefix_of(visit.items)))
      }
    }

    @by_prefix.get_or_insert(StepKey(id, copy visit.items[..depth]), []).push(visit)
  }
}

// A step's visits that have the wanted items. Where none is wanted, any item will do.
pub fn Visits.find(self, id: Text, wanted: [Text?]) -> List<Visit> {
  claim every visit: Visit {
    result.has(visit) == (@has(id, visit) and fits(visit.items, wanted))
  }

  var prefix = StepKey(id)
  for depth, item in wanted {
    invariant prefix.step == id and prefix.items.size == depth
    invariant every at in 0..depth { wanted[at] == prefix.items[at] }

    prefix.items.push(item else break)
  }

  candidates = @by_prefix.get(prefix) else return []
  candidates.filter(visit => fits(visit.items, wanted))
}

pub fn fits(items: [Text], wanted: [Text?]) -> Bool {
  every depth, item in wanted { item is none or item == items.get(depth) }
}
