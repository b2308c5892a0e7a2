// Makes small random forms. They have few possible answers, so branches often close and reopen.
import random { Rng }
import wizard { Answers, Condition, Part, Section, Step }
import ./helpers { repeat, words }

const answers: List<Text> = ["a", "b", "a b", "b a", "", "a a"]

pub fn random_answer(edit rng: Rng) -> Text { answers[rng.below(answers.size)] }

pub fn random_parts(seed: u64) -> List<Part<Text>> {
  var maker = Maker { rng: random.new(seed) }
  maker.parts(7, [], depth: 0)
}

// A later version of a form, which is close enough for most of a draft's answers to still apply.
pub fn revised(edit rng: Rng, parts: [Part<Text>]) -> List<Part<Text>> {
  var changed = List<Part<Text>>()
  for part in parts {
    if rng.below(12) == 0 {
      changed.push(:step(Step { id: "new {rng.below(1 << 60)}", is_required: rng.below(2) == 0 }))
    }

    changed.push(match part {
      :step(step) => :step(revised_step(edit rng, step))
      :section(section) => :section(Section { ..section, parts: revised(edit rng, section.parts) })
    })
  }

  changed
}

fn revised_step(edit rng: Rng, take step: Step<Text>) -> Step<Text> {
  match rng.below(12) {
    0 => step.is_required = not step.is_required
    1 => step.depends_on = []
    2 => step.when = :none_of([step.when])
    3 => step.items = words
    4 => step.validate = none
    5..=6 => step.validate = is_one_word
    else => {}
  }

  step
}

// Versions of one form, each of which repeats one step over lists that are drawn afresh. The lists
// share their ids, and each step depends on those before it.
pub fn versions_with_moves(edit rng: Rng, count: Int) -> List<List<Part<Text>>> {
  ids: List<Text> = ["age", "pay", "total"]
  var parts: List<Part<Text>> = [helpers.list("adults"), helpers.list("children")]
  for at in 0..ids.size { parts.push(repeated(edit rng, ids, at)) }

  var versions = List<List<Part<Text>>>()
  for _ in 0..count {
    versions.push(parts)
    at = rng.below(ids.size)
    parts[2 + at] = repeated(edit rng, ids, at)
  }

  versions
}

fn repeated(edit rng: Rng, ids: [Text], at: Int) -> Part<Text> {
  step = Step<Text> { id: ids[at], depends_on: ids[..at], is_required: rng.below(3) > 0 }
  var part = Part<Text>.step(step)
  var lists: List<Text> = ["adults", "children"]
  rng.shuffle(edit lists)
  for around in lists[..rng.below(3)] { part = repeat(around, [part]) }
  part
}

type Maker {
  rng: Rng,
  ids: List<Text> = [],
  // Each list so far, with the lists that it's repeated over.
  lists: Map<Text, List<Text>> = Map(),
}

fn Maker.parts(edit self, count: Int, scope: [Text], depth: Int) -> List<Part<Text>> {
  var parts = List<Part<Text>>()
  for _ in 0..count {
    if depth < 3 and @rng.below(3) == 0 {
      parts.push(:section(@section(scope, depth)))
    } else {
      parts.push(:step(@step(scope)))
    }
  }

  parts
}

fn Maker.section(edit self, scope: [Text], depth: Int) -> Section<Text> {
  when: Condition<Text> = if @rng.below(3) == 0 { @condition() } else { :always }
  usable =
    @lists.filter((id, outer) => not scope.has(id) and outer.all(list => scope.has(list))).keys()
  for_each: Text? = @rng.choice(usable)
  inner: List<Text> = if for_each is some(list) { scope + [list] } else { scope }
  Section { when, for_each, parts: @parts(2, inner, depth + 1) }
}

fn Maker.step(edit self, scope: [Text]) -> Step<Text> {
  var step = Step<Text> {
    id: "s{@ids.size}",
    depends_on: @earlier_ids(),
    is_required: @rng.below(3) > 0,
  }

  if @rng.below(2) == 0 { step.when = @condition() }
  if @rng.below(4) == 0 { step.validate = is_no_repeat }
  if @rng.below(8) == 0 { step.validate = differs_from_first }
  if @rng.below(3) == 0 {
    step.items = words
    @lists[step.id] = scope
  }

  @ids.push(step.id)
  step
}

fn Maker.earlier_ids(edit self) -> List<Text> {
  var ids = List<Text>()
  for _ in 0..@rng.below(3) { ids.push(@rng.choice(@ids) else break) }
  ids
}

fn Maker.condition(edit self) -> Condition<Text> {
  id: Text = @rng.choice(@ids) else return :always
  match @rng.below(11) {
    0 => :all_of([@condition(), @condition()])
    1 => :any_of([@condition(), @condition()])
    2 => :none_of([@condition(), @condition()])
    3 => :answered(id)
    4 => :computed(@earlier_ids(), has_odd_count)
    5 => :computed(@earlier_ids(), is_led_by_a)
    6..=8 => :matches(id, starts_with_a)
    else => :equals(id, random_answer(edit @rng))
  }
}

fn starts_with_a(answer: Text) -> Bool { answer.starts_with("a") }
fn has_odd_count(given: Answers<Text>) -> Bool { given.by_key.size % 2 == 1 }

// This one can tell in which order the answers come.
fn is_led_by_a(given: Answers<Text>) -> Bool {
  given.by_key.values().first() is some(answer) and starts_with_a(answer)
}

fn is_no_repeat(answer: Text, dependencies: Answers<Text>) -> Text? {
  if answer != "a" and dependencies.by_key.values().has(answer) { "it's a repeat" } else { none }
}

fn is_one_word(answer: Text, _: Answers<Text>) -> Text? {
  if answer.has(' ') { "it has two words" } else { none }
}

// Reordering a list can change what this says, though no dependency has changed.
fn differs_from_first(answer: Text, dependencies: Answers<Text>) -> Text? {
  if dependencies.by_key.values().first() == answer { "it's the same as the first" } else { none }
}
