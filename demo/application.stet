// The demo's form: an application for help with housing costs. This is the file to replace with
// your own.
import wizard { Answers, Form, Section, Step, StepKey }

pub type Reply = word(Text) | amount(Int) | names(List<Text>)

pub fn form() -> Form<Reply> {
  Form.new([
    :step(Step { id: "currency" }),
    :step(Step { id: "rents", validate: yes_or_no }),
    :section(Section {
      when: :equals("rents", :word("yes")),
      parts: [
        :step(Step { id: "rent", depends_on: ["currency"], validate: whole_number }),
        :step(Step { id: "landlord", is_required: false }),
      ],
    }),
    :step(Step { id: "people", items: people_in }),
    :section(Section {
      for_each: "people",
      parts: [
        :step(Step { id: "age", validate: whole_number }),
        :step(Step {
          id: "income",
          when: :matches("age", is_at_least(_, 16)),
          depends_on: ["currency"],
          validate: whole_number,
        }),
      ],
    }),
  ])
}

pub fn question(key: StepKey) -> Text {
  match key.step {
    "currency" => "Which currency do you use?"
    "rents" => "Do you rent your home?"
    "rent" => "What's the monthly rent?"
    "landlord" => "Who's your landlord? (optional)"
    "people" => "Who lives there? Put spaces between their first names."
    "age" => "How old is {key.items[0]}?"
    "income" => "What's {key.items[0]}'s monthly income?"
    else => panic("every step has a question")
  }
}

// The step decides what kind of reply this is, since text such as a phone number may be all digits.
pub fn parse(key: StepKey, line: Str) -> Reply {
  match key.step {
    "people" => :names(line.words().map(name => "{name}"))
    "rent" | "age" | "income" if line.to_int() is some(number) => :amount(number)
    else => :word(line)
  }
}

pub Reply is Shown {
  fn text(self) -> Text {
    match self {
      :word(word) => word
      :amount(number) => "{number}"
      :names(names) => names.join(", ")
    }
  }
}

fn yes_or_no(reply: Reply, _: Answers<Reply>) -> Text? {
  if reply is :word("yes" | "no") { none } else { "it has to be yes or no" }
}

fn whole_number(reply: Reply, _: Answers<Reply>) -> Text? {
  if is_at_least(reply, 0) { none } else { "it has to be a whole number" }
}

fn is_at_least(reply: Reply, least: Int) -> Bool { reply is :amount(number) and number >= least }

// Names serve as ids here. If people can share or correct a name, give each a fresh id instead.
fn people_in(reply: Reply) -> List<Text> {
  if reply is :names(names) { names } else { [] }
}
