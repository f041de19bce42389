// What scripts and expectations mean, for claims to refer to. None of this is built into the
// program.
import ./expectation { Expectation }
import ./message { Message }
import ./outcome { Outcome }
import ./script { Action, Branch, Condition, Statement }

pub spec fn holds(condition: Condition, message: Message) -> Bool {
  match condition {
    :check(_, test) => message.passes(test)
    :negated(inner) => not holds(inner, message)
    :all_of(parts) => every part in parts { holds(part, message) }
    :any_of(parts) => any part in parts { holds(part, message) }
  }
}

// The actions that run, in order. Nothing comes after a `stop`.
pub spec fn block_actions(block: [Statement], message: Message) -> [Action] {
  if block.size == 0 { return [] }
  first: [Action] = match block[0] {
    :act(_, action) => [action]
    :choose(branches) => branch_actions(branches, message)
  }

  if first.has(:stop) { first } else { first + block_actions(block[1..], message) }
}

// The actions of the first branch whose condition holds.
pub spec fn branch_actions(branches: [Branch], message: Message) -> [Action] {
  if branches.size == 0 { return [] }
  if branches[0].condition is some(condition) and not holds(condition, message) {
    return branch_actions(branches[1..], message)
  }

  block_actions(branches[0].block, message)
}

// A message is delivered if some folder gets it. Expected folders must all get it, and no others.
pub spec fn meets(outcome: Outcome, expected: Expectation) -> Bool {
  :exactly(names) = expected else return outcome.size > 0
  (every folder in outcome { names.has(folder) })
    and (every name in names {
      any folder in outcome { folder == name }
    })
}
