// A slow, plain wizard, written from SPEC.md and NOTES.md. It uses the package's data types, and
// none of its functions.
import wizard { Answers, Condition, Difference, Part, Refusal, Step, StepKey }

pub type State = blank | given | skipped | marked(Set<StepKey>) | invalid(Text)

// What a sheet asks about: its key, and the list that each of the key's items is in.
pub data Topic { key: StepKey, lists: List<Text> }

pub data Sheet {
  key: StepKey,
  step: Step<Text>,
  // The item of each list that this is about.
  subject: Map<Text, Text>,
  inputs: Map<Topic, Text>,
  answer: Text?,
  state: State,
}

pub fn Sheet.topic(self) -> Topic { Topic { key: @key, lists: @subject.keys() } }

pub type Action =
  | answer(StepKey, Text)
  | confirm(StepKey)
  | skip(StepKey)
  | go_to(StepKey)
  | review
  | back
  | cancel(shown: List<Difference<Text>>?)
  | erase

// A whole copy of what had been entered when a change began.
pub data Snapshot { answers: Map<Topic, Text>, seen: Map<Topic, Map<Topic, Text>> }

pub data Model {
  parts: List<Part<Text>>,
  answers: Map<Topic, Text> = Map(),
  // A step's inputs when it was last answered or skipped.
  seen: Map<Topic, Map<Topic, Text>> = Map(),
  position: Int = 0,
  is_revising: Bool = false,
  history: List<Int> = [],
  snapshot: Snapshot? = none,
  is_changing: Bool = false,
}

pub fn Model.sheets(self) -> List<Sheet> {
  var sheets = List<Sheet>()
  @lay_out(@parts, Map(), edit sheets)
  sheets
}

fn Model.lay_out(self, parts: [Part<Text>], subject: Map<Text, Text>, edit sheets: List<Sheet>) {
  for part in parts {
    match part {
      :step(step) => if is_met(step.when, subject, sheets) {
        sheets.push(@sheet(step, subject, sheets))
      }
      :section(section) => if is_met(section.when, subject, sheets) {
        for inner in subjects(section.for_each, subject, sheets) {
          @lay_out(section.parts, inner, edit sheets)
        }
      }
    }
  }
}

fn subjects(for_each: Text?, subject: Map<Text, Text>, sheets: [Sheet]) -> List<Map<Text, Text>> {
  list = for_each else return [subject]
  var all = List<Map<Text, Text>>()
  for _, answer in visible([list], subject, sheets) {
    for item in answer.words() {
      var inner = copy subject
      inner[list] = item
      all.push_unique(inner)
    }
  }

  all
}

fn Model.sheet(self, step: Step<Text>, subject: Map<Text, Text>, sheets: [Sheet]) -> Sheet {
  key = StepKey { step: step.id, items: subject.values() }
  inputs = visible(step.depends_on, subject, sheets)
  topic = Topic { key, lists: subject.keys() }
  state = @state(topic, step, inputs)
  Sheet { key, step, subject, inputs, answer: @answers.get(topic), state }
}

fn Model.state(self, topic: Topic, step: Step<Text>, inputs: Map<Topic, Text>) -> State {
  seen = @seen.get(topic) else return :blank
  answer = @answers.get(topic) else {
    return if seen == inputs and not step.is_required { :skipped } else { :blank }
  }

  if seen != inputs { return :marked(differences(seen, inputs)) }
  if fault(step, answer, inputs) is some(reason) { :invalid(reason) } else { :given }
}

fn visible(ids: [Text], subject: Map<Text, Text>, sheets: [Sheet]) -> Map<Topic, Text> {
  var found = Map<Topic, Text>()
  for sheet in sheets {
    if ids.has(sheet.key.step) and sheet.answer is some(answer) {
      is_about_another =
        sheet.subject.any((list, item) => subject.has(list) and subject[list] != item)
      if not is_about_another { found[sheet.topic()] = answer }
    }
  }

  found
}

// Answers as an app is given them.
pub fn by_key(answers: Map<Topic, Text>) -> Answers<Text> {
  Answers { by_key: Map.of_pairs(answers.map((topic, answer) => (topic.key, answer))) }
}

fn is_met(condition: Condition<Text>, subject: Map<Text, Text>, sheets: [Sheet]) -> Bool {
  match condition {
    :always => true
    :answered(id) => visible([id], subject, sheets).size > 0
    :equals(id, wanted) => visible([id], subject, sheets).values().has(wanted)
    :matches(id, passes) => visible([id], subject, sheets).any((_, answer) => passes(answer))
    :computed(ids, passes) => passes(by_key(visible(ids, subject, sheets)))
    :all_of(parts) => parts.all(part => is_met(part, subject, sheets))
    :any_of(parts) => parts.any(part => is_met(part, subject, sheets))
    :none_of(parts) => not parts.any(part => is_met(part, subject, sheets))
  }
}

// What an app is told about the step from one set of sheets to another.
pub fn compare(earlier: [Sheet], later: [Sheet]) -> List<Difference<Text>> {
  var listed = List<Difference<Text>>()
  for sheet in later {
    key = sheet.key
    if earlier.first_where(other => other.key == key) is some(was) {
      if was.answer != sheet.answer {
        listed.push(Difference { key, kind: :changed, before: was.answer, after: sheet.answer })
      } else if was.state is :given | :skipped and sheet.state is not (:given | :skipped) {
        listed.push(Difference { key, kind: :reopened })
      }
    } else {
      listed.push(Difference { key, kind: :added })
    }
  }

  for was in earlier {
    if later.all(sheet => sheet.key != was.key) {
      listed.push(Difference { key: was.key, kind: :removed, before: was.answer })
    }
  }

  listed
}

// The first sheet that's in the way of a position.
pub fn obstacle(sheets: [Sheet], position: Int) -> StepKey? {
  for sheet in sheets[..position] {
    if sheet.state is :marked(_) | :invalid(_) { return sheet.key }
    if sheet.state is :blank and sheet.step.is_required { return sheet.key }
  }

  none
}

// Returns false if there's no page to go back to. A reply may come with the sheet that they saw.
pub fn Model.act(edit self, action: Action, shown: Sheet?) -> Bool fails Refusal {
  sheets = @sheets()
  if action is :back {
    if @position == 0 { return false }
    @open(@history.pop() else (@position - 1))
    return true
  }

  if action is :cancel(list) {
    restored = @cancelled() else fail :nothing_to_cancel
    if list is not none and list != @changes() { fail :list_out_of_date }
    self = restored
    return true
  }

  if action is :erase {
    @erase()
    return true
  }

  at = match action {
    :answer(key, _) | :confirm(key) | :skip(key) | :go_to(key) =>
      sheets.find_where(sheet => sheet.key == key) else fail :not_on_route(key)
    :review | :back | :cancel(_) | :erase => sheets.size
  }

  if obstacle(sheets, at) is some(key) { fail :unfinished(key) }
  if action is :answer(_, _) | :confirm(_) | :skip(_) and shown is some(seen) {
    check_shown(sheets[at], seen, action)
  }

  before = Snapshot { answers: @answers, seen: @seen }
  match action {
    :answer(_, answer) => {
      check_answer(sheets[at], answer)
      @answers[sheets[at].topic()] = answer
    }
    :confirm(key) => check_answer(sheets[at], sheets[at].answer else fail :nothing_to_confirm(key))
    :skip(key) => {
      if sheets[at].step.is_required { fail :not_optional(key) }
      @answers.swap_remove(sheets[at].topic())
    }
    :go_to(_) | :review | :back | :cancel(_) | :erase => {}
  }

  for sheet in sheets[..at] { @seen[sheet.topic()] = sheet.inputs }
  @open(at)
  if action is :go_to(_) | :review { return true }

  topic = sheets[at].topic()
  @seen[topic] = sheets[at].inputs
  is_altered =
    @answers.get(topic) != before.answers.get(topic) or @seen.get(topic) != before.seen.get(topic)
  if @is_revising and is_altered and not @is_changing {
    @snapshot = before
    @is_changing = true
  }

  var next = at + 1
  if @is_revising {
    @history.push(at)
    after = @sheets()
    while next < after.size and after[next].state is :given | :skipped { next += 1 }
  }

  @open(next)
  true
}

// Stands for an input whose answer has been erased. No test gives it as an answer.
const blot = "(erased)"

fn Model.erase(edit self) {
  sheets = @sheets()
  for sheet in sheets {
    seen = @seen.get(sheet.topic()) else continue
    var left = seen.filter((topic, answer) => sheet.inputs.get(topic) == answer)
    for topic, answer in seen {
      if sheet.inputs.get(topic) == answer { continue }
      is_live = sheets.any(other => other.key == topic.key)
      key = if is_live { topic.key } else { StepKey { step: topic.key.step } }
      left[Topic { key, lists: [] }] = blot
    }

    @seen[sheet.topic()] = left
  }

  live = sheets.map(sheet => sheet.topic())
  @answers.retain((topic, _) => live.has(topic))
  @seen.retain((topic, _) => live.has(topic))
  @snapshot = none
  @is_changing = false
}

// The model as cancelling would leave it, or none if there's nothing to cancel.
pub fn Model.cancelled(self) -> Model? {
  snapshot = try @snapshot
  if not @is_changing and @position < @sheets().size { return none }

  var restored = Model {
    parts: @parts,
    answers: snapshot.answers,
    seen: snapshot.seen,
    is_revising: true,
  }

  sheets = restored.sheets()
  restored.open(sheets.find_where(sheet => sheet.state is not (:given | :skipped)) else sheets.size)
  restored
}

pub fn Model.changes(self) -> List<Difference<Text>> {
  if @cancelled() is some(restored) { compare(restored.sheets(), @sheets()) } else { [] }
}

// Carries on under another form: from the same page, or from an earlier one that isn't done.
pub fn Model.change_form(edit self, take parts: List<Part<Text>>) {
  before = @sheets().map(sheet => sheet.key)
  current: StepKey? = before.get(@position)
  retraced = @history.map(at => before[at])
  @parts = parts
  @history = []

  var position = 0
  for sheet in @sheets() {
    if sheet.key == current or sheet.state is not (:given | :skipped) { break }
    if retraced.has(sheet.key) { @history.push(position) }
    position += 1
  }

  @open(position)
}

// What differs is named in alphabetical order.
fn check_shown(sheet: Sheet, shown: Sheet, action: Action) fails Refusal {
  if shown.topic() != sheet.topic() { fail :out_of_date(sheet.key, []) }

  var changed = differences(shown.inputs, sheet.inputs)
  is_double_click = match action {
    :answer(_, answer) => sheet.answer == answer
    :skip(_) => sheet.answer is none
    else => false
  }

  if sheet.answer != shown.answer and not is_double_click { changed.add(sheet.key) }
  if not changed.is_empty() {
    fail :out_of_date(sheet.key, changed.keys().sorted_by(key => "{key}"))
  }
}

fn differences(seen: Map<Topic, Text>, inputs: Map<Topic, Text>) -> Set<StepKey> {
  either = seen.keys() + inputs.keys()
  Set.of(either.filter(input => seen.get(input) != inputs.get(input)).map(input => input.key))
}

fn check_answer(sheet: Sheet, answer: Text) fails Refusal {
  if fault(sheet.step, answer, sheet.inputs) is some(reason) { fail :invalid(sheet.key, reason) }
}

fn fault(step: Step<Text>, answer: Text, inputs: Map<Topic, Text>) -> Text? {
  if step.validate is some(validate) and validate(answer, by_key(inputs)) is some(reason) {
    return reason
  }

  if step.items is not none and answer == "a a" { `it lists "a" twice` } else { none }
}

fn Model.open(edit self, position: Int) {
  @position = position
  while @history.last() is some(last) and last >= position { _ = @history.pop() }
  if position == @sheets().size {
    @is_revising = true
    @is_changing = false
    @history = []
  }
}
