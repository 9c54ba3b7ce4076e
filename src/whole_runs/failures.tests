// Whole runs that end by a failure, a signal or a crash.
import exec { Script }
import unix
import server/scenarios { run_command, start_command, wait }
import ../main { with_tool }
import ./helpers {
  contents, hash, inputs, manifest_in, rooms_in, save, start, terminate_at_each_file_operation,
}

with scenarios

test "a calculation that fails or is interrupted makes no result" {
  with_tool(() => {
    Exec.register("broken", Script { code: 7 })
    failed = run_command("{inputs} broken")
    expect failed.exit_code == 1 and failed.stderr.contains("failed with exit code 7")

    process = start()
    process.signal(:term)
    expect process.wait_for_exit(10s) == 143 and Exec.signals.has(:term)
    expect contents("out/result-0001/inputs.json") is none
  })
}

test "a signal gives the calculation its whole grace period, and makes no result" {
  with_tool(() => {
    Exec.register("stubborn", Script { steps: [:sleep(1h)], ignores_signals: true })
    process = start_command("{inputs} --grace 30s stubborn")
    wait(10s)
    (signal, code) = each((unix.SignalKind.hup, 129), (:int, 130), (:term, 143))
    process.signal(signal)
    wait(29s)
    expect Exec.signals.has(:term) and not Exec.signals.has(:kill) and process.exit_code() is none
    expect process.wait_for_exit(2s) == code and Exec.signals.has(:kill)
    expect contents("out/result-0001/inputs.json") is none
  })
}

test "whenever a signal comes, there's no result, or else it's the last good one" {
  set_time_limit(120s)
  with_tool(() => {
    Exec.register("quick", Script {})
    process = start_command("{inputs} quick")
    terminate_at_each_file_operation(220, process)
    expect contents("out/last-good/inputs.json") == contents("out/result-0001/inputs.json")
  })
}

test "whatever fails, the last good result is whole, and isn't from an abandoned attempt" {
  set_time_limit(120s)
  with_tool(() => {
    Exec.register("quick", Script { steps: [:sleep(1s)] })
    command = "{inputs} --settle 100ms quick"
    expect run_command(command).exit_code == 0
    save("rooms", "5\n")
    var code: Int? = none
    simulate(() => {
      process = start_command(command)
      wait(500ms)
      scenarios.write_file("rooms", "6\n")
      code = process.wait_for_exit(1h)

      // A calculation that hangs looks just like a long one, so it's for the user to stop.
      if code is none {
        process.signal(:term)
        code = process.wait_for_exit(1m)
      }
    })

    listed = rooms_in("last-good")
    expect manifest_in("last-good").label == :current
    expect listed == [hash("6\n")] or (listed == [hash("1\n")] and code != 0)
    expect run_command(command).exit_code == 0
  })
}
