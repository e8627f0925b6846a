// These tests run the real main on a simulated machine.
import server/scenarios { CommandResult, read_file, remove_file, run_command, write_file }

const register_file = "case/private/register.json"

// Runs a test's commands on a machine that has a new case.
fn with_case(scene: fn()) {
  scenarios.run(main, autostart: false, () => {
    expect run_command("init case --prefix P").exit_code == 0
    scene()
  })
}

fn refusal(message: Str) -> CommandResult {
  CommandResult { exit_code: 2, stderr: "stager: {message}\n" }
}

test "a case starts at page 1, or where it's told to" with scenarios {
  with_case(() => {
    expect run_command("status case")
      == CommandResult { stdout: "Next is VOL001, from P-0000001.\n" }
    expect run_command("init other --prefix ACME --start 501").exit_code == 0
    expect run_command("status other").stdout == "Next is VOL001, from ACME-0000501.\n"
  })
}

test "a bad prefix or first page starts no case" with scenarios {
  with_case(() => {
    options = each("", "--prefix ../A", "--prefix A --start 0")
    expect run_command("init other {options}").exit_code == 2
    expect run_command("status other") == refusal(case_folder.Problem.no_case.message)
  })
}

test "a case can't be started again, even if its register is lost" with scenarios {
  with_case(() => {
    expect run_command("init case --prefix Q") == refusal(case_folder.Problem.case_exists.message)
    remove_file(register_file)
    write_file("case/private/VOL001-log.csv", "")
    expect run_command("init case --prefix P") == refusal(case_folder.Problem.case_exists.message)
  })
}

test "a damaged register is reported, and left as it is" with scenarios {
  with_case(() => {
    write_file(register_file, "\{")
    result = run_command("status case")
    expect result.exit_code == 2
      and result.stderr.starts_with("stager: the case's register is damaged")
    expect read_file(register_file) == "\{"
  })
}
