// Resumes one draft under many forms, which repeat the same steps over different lists. The lists
// all use the same ids, and each answer says whom it's about.
import random { Rng }
import wizard { Form, Part, Status, Step, StepKey, Wizard }
import ./apps { Storage }
import ./helpers { list, repeat }

const list_ids: List<Text> = ["adults", "children", "cars"]
const item_ids: List<Text> = ["1", "2", "1 2", "2 1"]

// A version of the form: each step that it has, with the lists around it, outermost first.
type Layout = Map<Text, List<Text>>

test "a page has just what was entered about its own items, however the form changes" (seed: u64) {
  var rng = random.new(seed), entered = Map<Text, Status<Text>>()
  var draft = Wizard.new(Form<Text>.new([])).draft()
  for _ in 0..12 {
    layout = random_layout(edit rng)
    storage: Storage = if rng.below(2) == 0 { :as_json } else { :as_bytes }
    var session = Wizard.resume(form_for(layout), storage.round_trip(draft))
    for id in list_ids {
      session.answer(StepKey(id), item_ids[rng.below(item_ids.size)])
    }

    for page in copy session.route()[list_ids.size..] {
      topic = topic_of(page.key, layout)
      expect page.status == (entered.get(topic) else :unanswered)
      if rng.below(4) == 0 {
        session.skip(page.key)
        entered[topic] = :skipped
      } else {
        session.answer(page.key, topic)
        entered[topic] = :answered(topic)
      }
    }

    draft = session.draft()
  }
}

fn random_layout(edit rng: Rng) -> Layout {
  var layout = Layout()
  for step in ["name", "age"] {
    if rng.below(5) == 0 { continue }
    var lists = copy list_ids
    rng.shuffle(edit lists)
    lists.truncate(rng.below(3))
    layout[step] = lists
  }

  layout
}

fn form_for(layout: Layout) -> Form<Text> {
  var parts = list_ids.map(id => list(id))
  for id, lists in layout {
    var part = Part<Text>.step(Step { id, is_required: false })
    for around in reverse lists { part = repeat(around, [part]) }
    parts.push(part)
  }

  Form.new(parts)
}

// Such as "age of adults 2 of cars 1".
fn topic_of(key: StepKey, layout: Layout) -> Text {
  var topic = copy key.step
  for at, id in layout[key.step] { topic.add(" of {id} {key.items[at]}") }
  topic
}
