// Commands that run at the same time, on one store or on two that swap names.
import io
import sim
import server/scenarios { CommandResult, check_concurrent, run_command }
import ./main { contents, loop_state, on_machine, state, with_long_chain, with_slack }

test "of two inits at once, just one makes the store" with scenarios {
  init = "dig init"
  on_machine(() => check_concurrent(init, init, reads: state))
}

table Concurrent | arguments: Str {
  join           | "dig record a peg1 7"
  rival_join     | "dig record b peg2 7"
  load           | "dig load book"
  withdraw       | "dig withdraw 102"
  shorten        | "dig diff a h"
  look           | "dig parents a"
}

test "two commands at once act as if one ran after the other" (
  first: Concurrent,
  second: Concurrent,
) with scenarios {
  with_long_chain(() => check_concurrent(first.arguments, second.arguments, reads: state))
}

test "a table shows the store as it was before a rival command, or after it" with scenarios {
  rival = each(Concurrent.all)
  with_long_chain(() => check_concurrent("dig levels a 7", rival.arguments, reads: state))
}

// Each of these succeeds alone, but some refuse others.
table LoopChange | arguments: Str {
  raise          | "dig tolerance 9"
  lower          | "dig tolerance 3"
  record_miss    | "dig record nail floor 450"
  shift          | "dig withdraw 6"
  rival_miss     | "dig record peg nail 14"
}

test "two commands at once can't leave a reading beyond the tolerance" (
  first: LoopChange,
  second: LoopChange,
) with scenarios {
  with_slack(() => check_concurrent(first.arguments, second.arguments, reads: loop_state))
}

test "a command acts on just one store, whenever another takes its store's name" with scenarios {
  command = each("record a x 7", "withdraw 1")
  operation = each(1..=60)
  on_machine(() => {
    for store in ["dig", "changed_dig", "other", "changed_other"] {
      book = if store.ends_with("dig") { "a b 1\nb c 2\n" } else { "d e 3\ne a 4\nf a 5\n" }
      expect run_command("{store} init") == CommandResult {}
      expect run_command("{store} load", input: book).exit_code == 0
      if store.starts_with("changed") { expect run_command("{store} {command}").exit_code == 0 }
    }

    (first, second) = (contents("dig"), contents("other"))
    (reply, swap) = sim.pause_at_file_operation(
      operation,
      1m,
      () => run_command("dig {command}"),
      _ => swap_stores(),
    )

    if operation == 60 { expect swap is none }  // So no operation was left out.
    if swap is none { swap_stores() }

    expect reply.exit_code == 0 and reply.stderr == ""
    now = (contents("moved"), contents("dig"))
    expect now == (contents("changed_dig"), second) or now == (first, contents("changed_other"))
  })
}

fn swap_stores() {
  io.rename("dig", "moved")
  io.rename("other", "dig")
}
