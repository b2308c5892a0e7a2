#!/bin/sh
# Releases apps that add this package as its users do, and runs them. The package's own release
# doesn't show whether these can be released. An argument is a claim to add to each app.
set -eu
claim=${1:-}
package=$PWD
folder=$(mktemp -d)
trap 'rm -rf "$folder"' EXIT
cd "$folder"
stet new app tool empty > /dev/null
cd app
stet add "$package" forms/wizard > /dev/null 2>&1

# Releases the program on standard input, which has to print what its ordinary build does.
release() {
  echo "releasing $1"
  cat > src/main.stet
  if [ -n "$claim" ]; then printf '\n%s\n' "$claim" >> src/main.stet; fi
  stet accept > /dev/null
  stet release

  # An app with no claims shouldn't have to prove the package's, which is slow and might fail.
  if [ -z "$claim" ]; then grep -q "^claims: [0-9]*, not proved here" out/main.report; fi

  stet run > built.txt
  out/main > released.txt
  test -s released.txt
  diff built.txt released.txt
}

awk -v folder=.. -f "$package/test/extract_examples.awk" "$package/README.md"
for example in ../example_*.stet; do
  release "$example" < "$example"
done

sed 's/amount(Int)/amount(F64)/; s/(900)/(900.5)/' ../example_1.stet | release "a float amount"
test "$(tail -n 1 released.txt)" = "[amount(900.5)]"

# Its arguments are the answers' type and an answer.
one_step() {
  release "one step with $1 answers" <<END
import forms/wizard { Form, Step, StepKey, Wizard }

fn main() {
  var session = Wizard.new(Form<$1>.new([:step(Step { id: "name" })]))
  session.answer(StepKey("name"), $2)
  Console.print("{session.progress()}")
}
END
  test "$(cat released.txt)" = "1 of 1"
}

one_step Text '"Ann"'
one_step Int 7
one_step F64 900.5

# Its argument is a case to add to Reply.
every_call() {
  release "every call, with many types of answer, and $1" <<END
import forms/wizard { Form, Step, Wizard }

data Pay { hours: F32, rates: Map<Text, F64> }
type Reply = blank | pay(Pay) | $1

fn make_every_call<A: Owned + Copy + Equal>(first: A, second: A) {
  form = Form<A>.new([:step(Step { id: "a", is_required: false })])
  var session = Wizard.resume(form, Wizard.new(form).draft())
  page = copy session.route()[0]
  session.answer(page.key, first, page.record())
  session.go_to(page.key)
  session.confirm(page.key)
  session.back()
  session.go_to_review()
  previews = session.preview_answer(page.key, second) + session.preview_skip(page.key)
  session.skip(page.key)
  if session.can_cancel() { session.cancel(session.changes()) }
  session.erase_taken_back()

  result = session.finish()
  Console.print("{previews.size} {session.progress().percent()} {session.can_finish()}")
  Console.print("{session.route().size} {session.reachable().size} {session.set_aside()}")
  Console.print("{result.get("a") == some(first)} {result.all("a").size}")
}

fn main() {
  make_every_call<Bool>(true, false)
  make_every_call<F64?>(none, 0.5)
  make_every_call<Reply>(:blank, :pay(Pay { hours: 1.5, rates: Map() }))
}
END
}

every_call "several(List<Pay>)"

# README.md says that an app with a claim can't be released if it erases answers of such a type.
if [ -z "$claim" ]; then every_call "several(List<Reply>)"; fi
