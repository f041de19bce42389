// Generated sessions of two users, compared with the model in src/sessions.tests.
import server/scenarios { close, power_loss, start }
import ../main { with_server }
import ../model { Mail, Rule, Wish }
import ../sessions { Account, Step }
import ./client { Person, send, sign_in }

with scenarios

fn expect_model_reply(connection: Str, edit account: Account, step: Step) {
  reply = send(connection, account.request(step))
  compared: Text = if reply.words().list() is ["ERR", reason, ..] { "ERR {reason}" } else { reply }
  expect compared == account.reply(step, code: reply.cut_text(" code=").1 else "")
}

type Event = by_ann(Step) | by_bob(Step) | switch_version(Person, List<Rule>) | power_failure
type Events = List<Event> where it.size <= 24

test "every reply in two users' sessions is the model's" (
  mails: [Mail; 3],
  wish: Wish?,
  events: Events,
) {
  with_server(() => {
    var accounts = [Account.new(), Account.new()]
    for person in Person.all { sign_in(person.name, person.name) }
    play(edit accounts, :ann, [:put_sample(:red, mails[0]), :put_sample(:green, mails[1])])
    play(edit accounts, :bob, [:put_sample(:red, mails[2])])
    if wish is some(given) { play(edit accounts, :ann, [:set_expectation(:red, given)]) }

    for event in events {
      match event {
        :by_ann(step) => play(edit accounts, :ann, [step])
        :by_bob(step) => play(edit accounts, :bob, [step])
        :switch_version(person, rules) =>
          play(edit accounts, person, [:put_script(rules), :list_changes(1), :activate])
        :power_failure => {
          power_loss()
          start([])
          for person in Person.all {
            close(person.name)
            sign_in(person.name, person.name)
            accounts[Int(person)].reconnect()
          }
        }
      }
    }

    for person in Person.all {
      play(edit accounts, person, [
        :activate,
        :list_samples,
        :list_scripts,
        :list_expectations,
        :trial(1, none),
        :check(1),
        :list_changes(2),
      ])
    }
  })
}

fn play(edit accounts: [Account; 2], person: Person, steps: [Step]) {
  for step in steps {
    expect_model_reply(person.name, edit accounts[Int(person)], step)
  }
}
