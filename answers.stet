// Names the pages of a form, and holds answers under those names.
import bytes { Bytes }
import json { Json }

// Names one page of a form. `items` has an item's id for each repeating section around the step,
// outermost first.
pub data StepKey is Json, Bytes { step: Text, items: List<Text> = [] }

pub fn StepKey.new(step: Str, take items: List<Text> = []) -> StepKey { StepKey { step, items } }

pub StepKey is Shown {
  fn text(self) -> Text { @step + @items.map(item => "[{item}]").join("") }
}

fn StepKey.is_within(self, step: Str, items: [Text]) -> Bool {
  @step == step and @items.first_items(items.size) == items
}

// Some answers, in the order of the route.
pub data Answers<A: Owned + Copy + Equal> { by_key: Map<StepKey, A> = Map() }

pub Answers<A: Json> is Json
pub Answers<A: Bytes<For>> is Bytes

// One page's answer.
internal data Given<A: Owned + Copy + Equal> { key: StepKey, answer: A }

internal fn Answers.of(given: [Given<A>]) -> Answers<A> {
  claim result.are_just(given)
  claim if given.all_distinct(each => each.key) {
    result.by_key.size == given.size and every at, entry in result.by_key.entry_list() {
      entry.key == given[at].key and identical(entry.value, given[at].answer)
    }
  }

  Answers { by_key: Map.of(given, each => (each.key, each.answer)) }
}

// Whether these have an answer for each of the given pages, and every one of them is a given one.
internal spec fn Answers.are_just(self, given: [Given<A>]) -> Bool {
  (every each in given { @by_key.has(each.key) }) and every key, answer in @by_key {
    any each in given { each.key == key and identical(each.answer, answer) }
  }
}

// `Answers.of` for a proof, whose lists may be longer than any that a program can hold.
internal spec fn as_answers<A: Owned + Copy + Equal>(given: [Given<A>]) -> Answers<A> {
  if given.size <= 1 << 48 { Answers<A>.of(given) } else { Answers<A> {} }
}

// The answers to just these steps.
internal spec fn answers_among<A: Owned + Copy + Equal>(
  given: [Given<A>],
  ids: [Text],
) -> [Given<A>] {
  given.filter(each => ids.has(each.key.step))
}

// A step's answer. If it repeats and `items` leaves more than one, this is the first.
pub fn Answers.get(self, step: Str, items: [Text] = []) -> A? {
  claim if result is some(found) {
    any key, answer in @by_key {
      key.step == step and items.is_prefix_of(key.items) and identical(answer, found)
    }
  }

  claim every key, answer in @by_key {
    if key.step == step and items.is_prefix_of(key.items) {
      result is not none and (key.items != items or identical(result, some(answer)))
    }
  }

  if @by_key.get(StepKey(step, items)) is some(answer) { return answer }
  @all(step, items).first()
}

// A repeated step's answers: all of them, or those within the given outer items.
pub fn Answers.all(self, step: Str, items: [Text] = []) -> List<A> {
  claim identical(
    result,
    @by_key.entry_list()
      .filter(entry => entry.key.step == step and items.is_prefix_of(entry.key.items))
      .map(entry => entry.value),
  )

  @by_key.filter((key, _) => key.is_within(step, items)).values()
}
