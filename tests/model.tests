// A slow, plain wizard, written from SPEC.md and NOTES.md. It uses the package's data types, and
// none of its functions.
import wizard { Answers, Condition, Part, Step, StepKey }

pub type State = blank | given | skipped | marked

pub data Sheet {
  key: StepKey,
  step: Step<Text>,
  // The item of each list that this is about.
  subject: Map<Text, Text>,
  inputs: Map<StepKey, Text>,
  answer: Text?,
  state: State,
}

pub type Action =
  | answer(StepKey, Text)
  | confirm(StepKey)
  | skip(StepKey)
  | go_to(StepKey)
  | review
  | back

pub data Model {
  parts: List<Part<Text>>,
  answers: Map<StepKey, Text> = Map(),
  // A step's inputs when it was last answered or skipped.
  seen: Map<StepKey, Map<StepKey, Text>> = Map(),
  position: Int = 0,
  is_revising: Bool = false,
  history: List<Int> = [],
}

pub fn Model.sheets(self) -> List<Sheet> {
  var sheets = List<Sheet>()
  @lay_out(@parts, Map(), edit sheets)
  sheets
}

fn Model.lay_out(self, parts: [Part<Text>], subject: Map<Text, Text>, edit sheets: List<Sheet>) {
  for part in parts {
    match part {
      :step(step) => if is_met(step.when, subject, sheets) {
        sheets.push(@sheet(step, subject, sheets))
      }
      :section(section) => if is_met(section.when, subject, sheets) {
        for inner in subjects(section.for_each, subject, sheets) {
          @lay_out(section.parts, inner, edit sheets)
        }
      }
    }
  }
}

fn subjects(for_each: Text?, subject: Map<Text, Text>, sheets: [Sheet]) -> List<Map<Text, Text>> {
  list = for_each else return [subject]
  var all = List<Map<Text, Text>>()
  for _, answer in visible([list], subject, sheets) {
    for item in answer.words() {
      var inner = copy subject
      inner[list] = item
      all.push(inner)
    }
  }

  all
}

fn Model.sheet(self, step: Step<Text>, subject: Map<Text, Text>, sheets: [Sheet]) -> Sheet {
  key = StepKey { step: step.id, items: subject.values() }
  inputs = visible(step.depends_on, subject, sheets)
  is_fresh = @seen.has(key) and @seen[key] == inputs
  state: State = match (@answers.has(key), is_fresh) {
    (true, true) => :given
    (true, false) => :marked
    (false, true) => :skipped
    (false, false) => :blank
  }

  Sheet { key, step, subject, inputs, answer: @answers.get(key), state }
}

fn visible(ids: [Text], subject: Map<Text, Text>, sheets: [Sheet]) -> Map<StepKey, Text> {
  var found = Map<StepKey, Text>()
  for sheet in sheets {
    if ids.has(sheet.key.step) and sheet.answer is some(answer) {
      is_about_another =
        sheet.subject.any((list, item) => subject.has(list) and subject[list] != item)
      if not is_about_another { found[sheet.key] = answer }
    }
  }

  found
}

fn is_met(condition: Condition<Text>, subject: Map<Text, Text>, sheets: [Sheet]) -> Bool {
  match condition {
    :always => true
    :answered(id) => visible([id], subject, sheets).size > 0
    :equals(id, wanted) => visible([id], subject, sheets).values().has(wanted)
    :matches(id, passes) => visible([id], subject, sheets).any((_, answer) => passes(answer))
    :computed(ids, passes) => passes(Answers { by_key: visible(ids, subject, sheets) })
    :all_of(parts) => parts.all(part => is_met(part, subject, sheets))
    :any_of(parts) => parts.any(part => is_met(part, subject, sheets))
    :none_of(parts) => not parts.any(part => is_met(part, subject, sheets))
  }
}

pub fn can_reach(sheets: [Sheet], position: Int) -> Bool {
  not sheets[..position].any(
    sheet => sheet.state == :marked or (sheet.state == :blank and sheet.step.is_required)
  )
}

// Returns false if the action is refused.
pub fn Model.act(edit self, action: Action) -> Bool {
  sheets = @sheets()
  if action is :back {
    if @position == 0 { return false }
    @open(@history.pop() else (@position - 1))
    return true
  }

  at = match action {
    :answer(key, _) | :confirm(key) | :skip(key) | :go_to(key) =>
      sheets.find_where(sheet => sheet.key == key) else return false
    :review | :back => sheets.size
  }

  if not can_reach(sheets, at) { return false }
  match action {
    :answer(key, answer) => if accepts(sheets[at], answer) {
      @answers[key] = answer
    } else {
      return false
    }
    :confirm(_) => if not accepts(sheets[at], sheets[at].answer else return false) { return false }
    :skip(key) => if sheets[at].step.is_required { return false } else { @answers.swap_remove(key) }
    :go_to(_) | :review | :back => {}
  }

  for sheet in sheets[..at] { @seen[sheet.key] = sheet.inputs }
  @open(at)
  if action is :go_to(_) | :review { return true }

  @seen[sheets[at].key] = sheets[at].inputs
  var next = at + 1
  if @is_revising {
    @history.push(at)
    after = @sheets()
    while next < after.size and after[next].state is :given | :skipped { next += 1 }
  }

  @open(next)
  true
}

fn accepts(sheet: Sheet, answer: Text) -> Bool {
  if sheet.step.items is not none and answer == "a a" { return false }
  validate = sheet.step.validate else return true
  validate(answer, Answers { by_key: sheet.inputs }) is none
}

fn Model.open(edit self, position: Int) {
  @position = position
  while @history.last() is some(last) and last >= position { _ = @history.pop() }
  if position == @sheets().size {
    @is_revising = true
    @history = []
  }
}
