// Whole runs that wait for their inputs to settle, and restart within an allowance.
import exec { Script }
import server/scenarios { wait }
import ../main { with_tool }
import ./helpers { contents, first_version, hash, manifest_in, rooms_in, save, start }

with scenarios

test "unless options say otherwise, there are three restarts, each after two quiet seconds" {
  with_tool(() => {
    process = start()
    for restart in 1..=4 {
      save("rooms", "{restart}0\n")
      wait(1800ms)
      expect Exec.calls.size == restart
      wait(200ms)
      expect Exec.calls.size == min(restart, 3) + 1
    }

    expect process.wait_for_exit(2m) == 3
  })
}

test "once the restarts are used up, the calculation finishes and is stale" {
  with_tool(() => {
    process = start("--restarts 2")
    for value in 5..=9 {
      save("rooms", "{value}\n")
      wait(10s)
    }

    expect process.wait_for_exit(2m) == 3 and Exec.calls.size == 3
    expect rooms_in("result-0001-stale") == ["6\n", "7\n", "8\n", "9\n"].map(text => hash(text))
    expect contents("out/last-good/inputs.json") is none
  })
}

test "a burst of edits causes one restart, once it has settled" {
  with_tool(() => {
    process = start("--settle 5s")
    for value in 5..=9 {
      save("rooms", "{value}\n")
      expect Exec.signals.has(:term)
      wait(4s)
      expect Exec.calls.size == 1
    }

    wait(2s)
    expect Exec.calls.size == 2 and process.wait_for_exit(2m) == 0
    expect rooms_in("result-0001") == [hash("9\n")] and manifest_in("last-good").run.attempt == 2
  })
}

table HarmlessSave | name: Str | text: Str {
  same_bytes       | "walls"   | "2\n"
  comment          | "rooms"   | "# hall\n5\n"
}

test "touches and comment edits don't lengthen the wait before a restart" {
  with_tool(() => {
    process = start("--settle 5s")
    save("rooms", "5\n")
    wait(4s)
    harmless = each(HarmlessSave.all)
    save(harmless.name, harmless.text)
    expect Exec.calls.size == 1
    wait(1s)
    expect Exec.calls.size == 2 and process.wait_for_exit(2m) == 0
    expect manifest_in("last-good").inputs
      .any(entry => first_version(entry).sha256 == hash(harmless.text))
  })
}

test "a calculation that ignores SIGTERM is killed, and edits meanwhile are waited for" {
  with_tool(() => {
    Exec.register_once("calc", Script { steps: [:sleep(1h)], ignores_signals: true })
    process = start()
    save("rooms", "5\n")
    wait(4s)
    save("rooms", "6\n")
    expect process.wait_for_exit(2m) == 0 and Exec.signals.has(:kill) and Exec.calls.size == 2
    expect rooms_in("last-good") == [hash("6\n")]
  })
}

test "a calculation that fails is restarted if a change is only found after its end" {
  with_tool(() => {
    Exec.register_once("calc", Script { steps: [:sleep(10200ms)], code: 7 })
    process = start()
    scenarios.remove_file("rooms")
    wait(1s)
    save("rooms", "5\n")
    expect process.wait_for_exit(2m) == 0 and Exec.calls.size == 2
  })
}

test "the time to settle doesn't count against the longest wait" {
  with_tool(() => {
    process = start("--settle 20s --max-wait 5s")
    save("rooms", "5\n")
    wait(4s)
    save("rooms", "6\n")
    expect process.wait_for_exit(2m) == 0 and Exec.calls.size == 2
  })
}

test "edits that never settle end the run" {
  with_tool(() => {
    process = start("--max-wait 5s")
    for value in 5..15 {
      save("rooms", "{value}\n")
      wait(1s)
    }

    expect process.exit_code() == 4 and process.stderr().contains("they kept changing")
  })
}

test "a restart waits for a missing input, but not forever" {
  with_tool(() => {
    process = start("--max-wait 1m")
    scenarios.remove_file("rooms")
    wait(30s)
    expect Exec.calls.size == 1 and process.exit_code() is none
    if each(true, false) {
      save("rooms", "1\n")
      expect process.wait_for_exit(2m) == 0
    } else {
      expect process.wait_for_exit(1m) == 4 and process.stderr().contains("rooms\": no such file")
    }
  })
}

test "an input that goes missing before the restart is named" {
  with_tool(() => {
    process = start()
    save("rooms", "5\n")
    scenarios.remove_file("walls")
    wait(30s)
    expect process.stderr().ends_with("freshrun: waiting for walls\n")
  })
}
