// Fills in a form at the terminal.
import io
import wizard { Difference, Page, Wizard }
import ./application { Reply, form, parse, question }

const help = "Type an answer, or Enter to keep one.\n"
  + "Commands: /back /skip /steps /go NUMBER /changes /cancel /erase /finish"

fn main() -> u8 {
  var session = Wizard.new(form())
  Console.print(help)
  loop {
    show(session)
    line = io.read_stdin_line(4096) else return 1
    is_finished = obey(edit session, line.trim().utf8_lossy()) catch refusal {
      Console.print("Sorry, {refusal}.")
      continue
    }

    if is_finished { return 0 }
  }
}

// Returns true once the form is finished.
fn obey(edit session: Wizard<Reply>, line: Str) -> Bool {
  match (line.words().list(), session.current()?.key) {
    (["/finish"], _) => {
      for key, reply in session.finish().by_key { Console.print("{key} = {reply}") }
      return true
    }
    (["/back"], _) => _ = session.back()
    (["/steps"], _) => list_steps(session)
    (["/changes"], _) => list_changes(session)
    (["/cancel"], _) => session.cancel()
    (["/erase"], _) => {
      session.erase_taken_back()
      Console.print("The answers that you took back have been erased.")
    }
    (["/go", number], _) => if number.to_int() is some(chosen)
        and 1 <= chosen <= session.route().size {
      session.go_to(session.route()[chosen - 1].key)
    } else {
      Console.print("There's no step {number}.")
    }
    (["/skip"], some(key)) => session.skip(key)
    ([], some(key)) => session.confirm(key)
    (_, some(key)) if not line.starts_with("/") => session.answer(key, parse(key, line))
    else => Console.print(help)
  }

  false
}

fn show(session: Wizard<Reply>) {
  if session.current() is some(page) {
    Console.print("[{session.progress()} done] {describe(page)}")
  } else {
    Console.print("Check your answers, and then /go NUMBER or /finish.")
    list_steps(session)
  }
}

fn list_steps(session: Wizard<Reply>) {
  for at, page in session.reachable() { Console.print("  {at + 1}. {describe(page)}") }
}

fn list_changes(session: Wizard<Reply>) {
  differences = session.changes()
  if differences.is_empty() { Console.print("There are no changes to list.") }
  for difference in differences {
    Console.print("  {difference.key} {what_happened(difference)}")
  }
}

fn what_happened(difference: Difference<Reply>) -> Text {
  match difference.kind {
    :added => "was added"
    :removed => if difference.before is some(reply) {
      "was removed, with {reply}"
    } else {
      "was removed"
    }
    :changed => "changed from {or_blank(difference.before)} to {or_blank(difference.after)}"
    :reopened => "was reopened"
  }
}

fn or_blank(answer: Reply?) -> Text {
  if answer is some(reply) { "{reply}" } else { "blank" }
}

fn describe(page: Page<Reply>) -> Text {
  question(page.key) + match page.status {
    :unanswered => ""
    :skipped => " (skipped)"
    :answered(reply) => " {reply}"
    :needs_confirmation(reply, changed) =>
      " Is it still {reply}? You changed {changed.map(key => "{key}").join(", ")}."
    :invalid(reply, reason) => " It was {reply}, but {reason}."
  }
}
