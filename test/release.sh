#!/bin/sh
# Releases apps that add this package as its users do, and runs them. The package's own release
# doesn't show whether these can be released.
set -eu
package=$PWD
folder=$(mktemp -d)
trap 'rm -rf "$folder"' EXIT
cd "$folder"
stet new app tool empty > /dev/null
cd app
stet add "$package" forms/wizard > /dev/null 2>&1

# Releases the program on standard input, which has to print what its ordinary build does.
release() {
  echo "releasing $1"
  cat > src/main.stet
  stet accept > /dev/null
  stet release
  stet run > built.txt
  out/main > released.txt
  test -s released.txt
  diff built.txt released.txt
}

awk '
  /^```stet$/ { file = "../example_" ++count ".stet"; next }
  /^```$/ { file = ""; next }
  file { print > file }
' "$package/README.md"

for example in ../example_*.stet; do
  release "$example" < "$example"
done

sed 's/amount(Int)/amount(F64)/; s/(900)/(900.5)/' ../example_1.stet | release "a float amount"
test "$(tail -n 1 released.txt)" = "[amount(900.5)]"

# Its arguments are the answers' type and an answer.
one_step() {
  release "one step with $1 answers" <<END
import forms/wizard { Form, Step, StepKey, Wizard }

fn main() {
  var session = Wizard.new(Form<$1>.new([:step(Step { id: "name" })]))
  session.answer(StepKey("name"), $2)
  Console.print("{session.progress()}")
}
END
  test "$(cat released.txt)" = "1 of 1"
}

one_step Text '"Ann"'
one_step Int 7
one_step F64 900.5
