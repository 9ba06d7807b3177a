// A kill, a power cut or a failing disk leaves all of a change or none. shortening.tests has the
// same for a query.
import server/scenarios { CommandResult, check_all_or_nothing, power_loss, run_command }
import ./main {
  contents, loop_state, on_machine, state, with_long_chain, with_slack, with_trenches,
}

test "making a store happens completely or not at all" with scenarios {
  on_machine(() => check_all_or_nothing("dig init", reads: state))
}

test "a join happens completely or not at all" with scenarios {
  with_long_chain(() => check_all_or_nothing("dig record a peg1 7", reads: state))
}

test "a withdrawal happens completely or not at all" with scenarios {
  with_long_chain(() => check_all_or_nothing("dig withdraw 102", reads: state))
}

test "a load that grows the file happens completely or not at all" with scenarios {
  on_machine(() => {
    expect run_command("dig init") == CommandResult {}
    check_all_or_nothing("dig load", input: "a b 1\nb c 2\n", reads: state)
  })
}

test "a store's first tolerance is set completely or not at all" with scenarios {
  with_trenches(() => check_all_or_nothing("dig tolerance 5", reads: loop_state))
}

test "a lower tolerance, a miss or a shift happens completely or not at all" with scenarios {
  command = each("tolerance 3", "record nail floor 450", "withdraw 6")
  with_slack(() => check_all_or_nothing("dig {command}", reads: loop_state))
}

test "whatever stops a change, what's seen next survives a power cut" with scenarios {
  command = each("record a peg1 7", "load book", "withdraw 102")
  with_long_chain(() => {
    simulate(() => { _ = run_command("dig {command}") })
    seen = contents("dig")
    power_loss()
    expect contents("dig") == seen
  })
}
