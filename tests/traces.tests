// Searches a saved draft for what has been taken back. No answer or id is ever given twice, so one
// that's found can't be a present one by chance.
import bytes
import json
import random { Rng }
import wizard { Form, Part, Step, Wizard }
import ./support/helpers { repeat, words }

// Every step is optional, and a later version drops the note and moves the pay to another list.
fn form(is_later: Bool) -> Form<Text> {
  Form.new(
    [optional("currency", [])] + (if is_later { [] } else { [optional("note", ["currency"])] }) + [
      :step(Step { id: "rent", when: :answered("currency"), is_required: false }),
      :step(Step { id: "adults", items: words, is_required: false }),
      :step(Step { id: "children", items: words, is_required: false }),
      repeat(if is_later { "children" } else { "adults" }, [optional("pay", ["currency"])]),
      repeat("adults", [optional("share", ["adults", "pay", "rent"])]),
      optional("total", ["pay", "share"] + if is_later { [] } else { ["note"] }),
    ]
  )
}

fn optional(id: Str, take depends_on: List<Text>) -> Part<Text> {
  :step(Step { id, depends_on, is_required: false })
}

test "after erasing, a draft has just the words of the answers on its route" (seed: u64) {
  var rng = random.new(seed), session = Wizard.new(form(false)), given = List<Text>()
  for _ in 0..4 {
    for _ in 0..20 { act(edit rng, edit session, edit given) }
    if rng.below(3) == 0 {
      session = Wizard.resume(form(rng.below(2) == 0), session.draft())
    }

    present = session.route().flat_map(page => words(page.answer() else ""))
    session.erase_taken_back()
    as_json = json.encode(session.draft())
    as_bytes = bytes.encode(session.draft())
    for word in given {
      expect as_json.contains(word) == present.has(word)
      expect as_bytes.contains(word) == present.has(word)
    }
  }
}

fn act(edit rng: Rng, edit session: Wizard<Text>, edit given: List<Text>) {
  pages = session.reachable()
  page = if rng.below(2) == 0 { pages[rng.below(pages.size)] } else { pages[pages.size - 1] }
  match rng.below(8) {
    0 => session.skip(page.key)
    1 => if session.can_cancel() { session.cancel() }
    2..=3 if page.answer() is not none => session.confirm(page.key)
    else => {
      // A list keeps some of its items, and gains one.
      is_list = page.key.step is "adults" | "children"
      var kept = if is_list { words(page.answer() else "") } else { List<Text>() }
      kept.retain(_ => rng.below(3) > 0)
      word = "secret{given.size}x"
      given.push(word)
      session.answer(page.key, (kept + [word]).join(" "))
    }
  }
}
