import system { FakeLog, FakeStdin, FakeStdout }

test "the rent is set aside, and comes back to be confirmed in the new currency" {
  first_pass = "GBP\nyes\n800\n/skip\nAnn Bob\n34\n1500\n9\n"
  changes = "/go 2\nno\n/go 1\nEUR\n1700\n/go 2\nyes\n/finish\n\n/finish\n"
  printed = printed_for(first_pass + changes)
  expect printed.contains(
    "[7 of 8 done] What's the monthly rent? Is it still 800? You changed currency."
  )
  expect printed.contains("Sorry, rent has to be finished first.")
  expect printed.ends_with("""
    currency = EUR
    rents = yes
    rent = 800
    people = Ann, Bob
    age[Ann] = 34
    income[Ann] = 1700
    age[Bob] = 9

    """)
}

test "a change is listed, and then cancelled" {
  first_pass = "GBP\nyes\n800\n/skip\nAnn\n34\n1500\n"
  change = "/go 1\nEUR\n\n/go 4\nLee\n/changes\n/go 2\nno\n/go 3\nAnn Bob\n/changes\n"
  printed = printed_for(first_pass + change + "/cancel\n/changes\n/cancel\n/finish\n")
  expect printed.contains("  landlord changed from blank to Lee\n  income[Ann] was reopened\n")
  expect printed.contains("""
      currency changed from GBP to EUR
      rents changed from yes to no
      people changed from Ann to Ann, Bob
      income[Ann] was reopened
      age[Bob] was added
      rent was removed, with 800
      landlord was removed

    """)
  expect printed.contains("There are no changes to list.")
  expect printed.contains("Sorry, there's no change to cancel.")
  expect printed.ends_with("""
    currency = GBP
    rents = yes
    rent = 800
    people = Ann
    age[Ann] = 34
    income[Ann] = 1500

    """)
}

test "a person who was taken off is erased, and is asked about afresh" {
  first_pass = "GBP\nno\nAnn Bob\n34\n1500\n9\n"
  erasing = "/go 3\nBob\n/erase\n/cancel\n"
  printed = printed_for(first_pass + erasing + "/go 3\nAnn Bob\n12\n/finish\n")
  expect printed.contains("The answers that you took back have been erased.")
  expect printed.contains("Sorry, there's no change to cancel.")
  expect printed.ends_with("people = Ann, Bob\nage[Ann] = 12\nage[Bob] = 9\n")
}

test "a landlord's phone number keeps its leading zero" {
  printed = printed_for("GBP\nyes\n800\n01134960000\nAnn\n9\n/finish\n")
  expect printed.contains("\nlandlord = 01134960000\n")
}

test "each question that takes text keeps just what was typed" (number: u32) {
  typed = each("", "0", "+", "-", "-0", "x") + "{number}" + each("", ".50", "e3", "B")
  printed = printed_for("{typed}\nyes\n800\n{typed}\n{typed}\n9\n/finish\n")
  expect printed.ends_with("""
    currency = {typed}
    rents = yes
    rent = 800
    landlord = {typed}
    people = {typed}
    age[{typed}] = 9

    """)
}

fn printed_for(typed: Str) -> Text {
  var stdout = FakeStdout.new()
  code = with Stdin = FakeStdin.new(typed), Console = edit stdout, Log = FakeLog.new() { main() }
  expect code == 0
  stdout.out.utf8_lossy()
}
