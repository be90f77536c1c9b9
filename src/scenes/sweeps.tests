// Helpers that pause, kill or fail a run at each of its steps in turn, on a fresh card each time.
import sim
import unix
import server/scenarios { CommandResult, HostProcess, main_host, run_command, start_command }
import /src/main { interrupted, refusal }

// Runs a scene on a fresh card with `first`, and then with every `step`th number after that, until
// the scene returns true to say that it's past the end.
pub fn sweep(with_fresh_card: fn(fn()), first: Int, step: Int, scene: fn(Int) -> Bool) {
  var number = first, is_past_the_end = false
  while not is_past_the_end {
    with_fresh_card(() => { is_past_the_end = scene(number) })
    number += step
  }
}

// Pauses a command before one of its file operations, to call `meddle`. It also returns what that
// returned, which is none if the command ended first.
pub fn run_with_pause(
  command: Str,
  operation: Int,
  meddle: fn(HostProcess) -> Bool,
) -> (CommandResult, Bool?) {
  process = start_command(command)
  (ended, meddled) = sim.pause_at_file_operation(
    operation,
    1m,
    () => process.wait_for_exit(1m),
    _ => meddle(process),
  )
  exit_code = ended else panic("a command ends within a minute")
  (CommandResult { exit_code, stdout: process.stdout(), stderr: process.stderr() }, meddled)
}

// Calls `meddle` at every `step`th file operation of a command, each time on a fresh card, and then
// `check` with the command's result. `meddle` returns false at a moment that needs no check.
pub fn at_each_pause(
  with_fresh_card: fn(fn()),
  command: Str,
  step: Int,
  meddle: fn(HostProcess) -> Bool,
  check: fn(CommandResult),
) {
  var checks = 0
  sweep(with_fresh_card, 1, step, operation => {
    (done, meddled) = run_with_pause(command, operation, meddle)
    if meddled == true {
      checks += 1
      check(done)
    }

    meddled is none
  })

  expect checks > 0
}

// Runs a scene after each kill, at every `step`th file operation, that leaves the card needing
// recovery. The scene is told whether the run was committed to.
pub fn after_each_kill(with_fresh_card: fn(fn()), command: Str, step: Int, scene: fn(Bool)) {
  var stages = Set<Bool>()
  at_each_pause(
    with_fresh_card,
    command,
    step,
    process => send(process, :kill),
    _ => {
      shown = run_command("routes card")
      if shown.exit_code == 0 { return }
      expect shown == refusal(interrupted)

      is_committed = main_host().edit_disk(disk => disk.is_folder("card/.renest/ready"))
      stages.add(is_committed)
      scene(is_committed)
    },
  )

  expect stages.size == 2
}

// Any moment is worth a check after a signal.
pub fn send(process: HostProcess, signal: unix.SignalKind) -> Bool {
  process.signal(signal)
  true
}

// Fails each of a command's calls to the disk in turn, and if it `stays_broken`, the rest too. The
// disk is then mended and the card recovered, and `check` gets the results of both runs.
pub fn after_each_disk_failure(
  with_fresh_card: fn(fn()),
  command: Str,
  stays_broken: Bool,
  check: fn(CommandResult, CommandResult),
) {
  later_failures = List.filled(if stays_broken { 1000 } else { 0 }, Size(0))
  sweep(with_fresh_card, 0, 1, calls => {
    main_host().edit_disk(disk => { disk.failing_calls = [Size(calls)] + later_failures })
    done = run_command(command)
    still_to_come = main_host().edit_disk(disk => replace(edit disk.failing_calls, []))
    recovered = run_command("recover card")
    expect recovered.exit_code == 0
    check(done, recovered)
    still_to_come.size > later_failures.size
  })
}
