// The command's options for the cluster, and the trace and the summary that tell what it did.
import server/scenarios { run_command }
import ./cluster { Setup }
import ./main { last_number, varied, with_tool }
import ./network { Faults }
import ./report
import ./scenario_file

test "each of the cluster's options changes the run, and none changes an estimate" with scenarios {
  option = each(
    "--workers 1",
    "--slowest 1",
    "--fastest 20",
    "--batch 9",
    "--loss 80",
    "--repeats 90",
    "--delay 70",
    "--crashes 40",
    "--downtime 1",
    "--fault-seed 2",
  )
  with_tool(() => {
    usual = run_command("varied")
    changed = run_command("varied {option}")
    expect changed.exit_code == 0 and changed.stdout == usual.stdout
    expect changed.stderr != usual.stderr
  })
}

test "a rough cluster gives README.md's first table" with scenarios {
  with_tool(() => {
    result = run_command("sample --workers 100 --loss 60 --crashes 20")
    expect result.exit_code == 0
    expect result.stdout == """
      scenario   beds  margin  wanted  trials  outcome
      mild       0.63    0.25    0.25   1-798  settled
      seasonal   5.74    0.25    0.25  1-1142  settled
      severe    28.40    1.00    1.00   1-579  settled

      """
  })
}

test "each option reaches its own part of the cluster" with scenarios {
  setup = Setup {
    workers: 2,
    slowest: 3,
    fastest: 4,
    batch: 5,
    faults: Faults { loss_percent: 6, repeat_percent: 7, max_delay: 8 },
    crash_rate: 9,
    max_downtime: 10,
    seed: 11,
  }

  direct = cluster.run(scenario_file.parse(varied, 12, 100, none), setup, (_, _) => {})
  speeds = "--workers 2 --slowest 3 --fastest 4 --batch 5"
  faults = "--loss 6 --repeats 7 --delay 8 --crashes 9 --downtime 10 --fault-seed 11"
  with_tool(() => {
    result = run_command("varied {speeds} {faults} --seed 12 --max-trials 100")
    expect result.stderr == "{report.summary(direct)}\n"
  })
}

test "the trace tells what happened, and leaves the estimates alone" with scenarios {
  with_tool(() => {
    traced = run_command("certain --trace --workers 2 --slowest 1 --fastest 2 --crashes 5")
    expect traced.stdout == run_command("certain").stdout
    for line in [
      ": worker 2 is given full #1\n",
      " finishes full #40 at case 20\n",
      " inherits full #",
      " has gone silent",
      ": worker 1 crashes",
      ": the coordinator crashes",
      ": full stops at trial 40\n",
    ] {
      expect traced.stderr.contains(line)
    }
  })
}

test "the summary adds up the trace" with scenarios {
  with_tool(() => {
    result = run_command("varied --trace --slowest 1 --fastest 3 --crashes 5 --loss 30 --repeats 0")
    lines = result.stderr.lines()
    given = lines.count(line => line.contains(" is given "))
    used = lines.filter(line => line.contains(" stops at ")).sum(last_number)
    expect given > used

    [.., last_event, ticks, trials, messages, crashes, _] = lines else panic("there's no summary")
    expect last_event.starts_with("tick {last_number(ticks)}: ")
    expect trials == "trials: {given} handed out, {used} used"
    expect crashes == "crashes: {lines.count(line => line.contains(" crashes, "))}"
    expect messages.words().filter_map(word => word.to_int()) is [sent, lost, 0]
      and 27 * sent < 100 * lost < 33 * sent
  })
}

test "the summary counts what the trace shows was inherited, in plain numbers" with scenarios {
  (command, times, noun, cases) = each(
    ("varied --crashes 0 --loss 0", 0, "times", 0),
    ("varied --max-trials 30 --batch 1 --workers 2 --crashes 5", 1, "time", 0),
    ("varied --crashes 5", 24, "times", 49),
    ("varied --slowest 1 --fastest 3 --crashes 5 --loss 30 --repeats 0", 284, "times", 1328),
    ("varied --workers 100 --loss 60 --crashes 20", 2937, "times", 36),
    ("sample --workers 100 --loss 60 --crashes 20", 14596, "times", 2049838),
  )
  with_tool(() => {
    lines = run_command("{command} --trace").stderr.lines()
    inherited = lines.filter(line => line.contains(" inherits ")).map(last_number)
    expect inherited.size == times and inherited.sum() == cases
    expect lines.last() == "inherited: {times} {noun}, with {cases} cases already done"
    for word in lines.filter(line => not line.starts_with("tick ")).join(" ").words() {
      if word[0].is_digit() { expect word.to_int() is not none }
    }
  })
}
