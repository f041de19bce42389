// Runs a script on a message, and records each step. An outcome is worked out from those steps, so
// it can't disagree with its explanation.
import ./meaning
import ./message { Message }
import ./outcome { Outcome }
import ./script { Action, Branch, Condition, Script, Statement, Test }

pub data Step { line: Int, event: Event }

pub type Event = tested(test: Test, passed: Bool) | entered_block | skipped_block | acted(Action)

pub data Trial { steps: List<Step>, outcome: Outcome }

pub fn run(script: Script, message: Message) -> Trial {
  // The steps show just the actions that the script calls for, in order.
  claim actions_in(result.steps) == meaning.block_actions(script, message)

  // Those actions decide the outcome.
  claim result.outcome == outcome.of(actions_in(result.steps))

  var steps = List<Step>()
  _ = run_block(script, message, edit steps)
  outcome = outcome.of(actions_in(steps))
  Trial { steps, outcome }
}

pub fn actions_in(steps: [Step]) -> List<Action> {
  steps.filter_map(step => if step.event is :acted(action) { action } else { none })
}

type Flow = goes_on | stopped

fn run_block(block: [Statement], message: Message, edit steps: List<Step>) -> Flow {
  spec expected = meaning.block_actions(block, message)
  claim actions_in(steps) == actions_in(old steps) + expected
  claim (result is :stopped) == expected.has(:stop)

  for at, statement in block {
    invariant actions_in(steps) + meaning.block_actions(block[at..], message)
      == actions_in(old steps) + expected
    invariant meaning.block_actions(block[at..], message).has(:stop) == expected.has(:stop)

    match statement {
      :act(line, action) => {
        steps.push(Step { line, event: :acted(action) })
        if action is :stop { return :stopped }
      }
      :choose(branches) => if run_branches(branches, message, edit steps) is :stopped {
        return :stopped
      }
    }
  }

  :goes_on
}

// Runs the first branch whose condition holds, if there is one.
fn run_branches(branches: [Branch], message: Message, edit steps: List<Step>) -> Flow {
  spec expected = meaning.branch_actions(branches, message)
  claim actions_in(steps) == actions_in(old steps) + expected
  claim (result is :stopped) == expected.has(:stop)

  for at, branch in branches {
    invariant actions_in(steps) == actions_in(old steps)
    invariant meaning.branch_actions(branches[at..], message) == expected

    if branch.condition is some(condition) and not evaluate(condition, message, edit steps) {
      steps.push(Step { line: branch.line, event: :skipped_block })
      continue
    }

    steps.push(Step { line: branch.line, event: :entered_block })
    return run_block(branch.block, message, edit steps)
  }

  :goes_on
}

// Makes only as many tests as it takes to know the answer.
fn evaluate(condition: Condition, message: Message, edit steps: List<Step>) -> Bool {
  claim result == meaning.holds(condition, message)
  claim actions_in(steps) == actions_in(old steps)

  match condition {
    :check(line, test) => {
      passed = message.passes(test)
      steps.push(Step { line, event: :tested(test, passed) })
      passed
    }
    :negated(inner) => not evaluate(inner, message, edit steps)
    :all_of(parts) => {
      for part in parts {
        if not evaluate(part, message, edit steps) { return false }
      }

      true
    }
    :any_of(parts) => {
      for part in parts {
        if evaluate(part, message, edit steps) { return true }
      }

      false
    }
  }
}
