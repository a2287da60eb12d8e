// These tests run the real main on a simulated machine, on which waiting takes no time.
import extra/tui
import server/scenarios {
  HostProcess, becomes_true, read_file, run_command, start_command, write_file,
}
import ./helpers { box, fenced, two_kinds, with_strains }

// Draws a paddock of half a hectare.
const paddock_keys = " LL J HH K  "

fn paddock_farm() -> Farm { fenced([box(20, 20, 120, 70)]) }

fn on_machine(scene: fn()) { scenarios.run(main, autostart: false, scene) }

fn screen(process: HostProcess) -> Text {
  var pane = tui.Pane.new(80, 24, 0)
  _ = pane.push(process.terminal_output().bytes)
  pane.frame(0).text()
}

// Types the keys, and waits for the screen to show the text.
fn press(process: HostProcess, keys: Str, expected: Str) {
  process.type_text(keys)
  expect becomes_true(2s, () => screen(process).contains(expected))
}

fn start() -> HostProcess {
  process = start_command("farm.json", has_terminal: true)
  press(process, "", "Map")
  process
}

fn saved_farm() -> Farm? {
  saved.decode(try read_file("farm.json")) catch e { panic("{e}") }
}

test "a farm is saved however the program ends, and is there the next time" with scenarios {
  on_machine(() => {
    first = start()
    press(first, paddock_keys, "0.50 ha")
    (key, code) = each(("q", 0), ("\x03", 130))
    first.type_text(key)
    expect first.wait_for_exit(5s) == code and saved_farm() == paddock_farm()
    second = start()
    press(second, "", "0.50 ha")
    expect screen(second).contains("Map: 5 m a step")
  })
}

test "a farm is saved after SIGTERM" with scenarios {
  on_machine(() => {
    process = start()
    press(process, paddock_keys, "0.50 ha")
    process.signal(:term)
    _ = process.wait_for_exit(10s)
    expect saved_farm() == paddock_farm()
  })
}

test "a farm is saved as it changes" with scenarios {
  on_machine(() => {
    process = start()
    press(process, paddock_keys, "0.50 ha")
    expect becomes_true(1s, () => saved_farm() == paddock_farm())
    press(process, "u", "None yet")
    expect becomes_true(1s, () => saved_farm() != paddock_farm())
  })
}

test "two copies don't overwrite each other" with scenarios {
  on_machine(() => {
    (first, second) = (start(), start())
    press(first, paddock_keys, "0.50 ha")
    expect becomes_true(1s, () => saved_farm() == paddock_farm())
    press(second, "t", "Not saved: another program has changed the file")
    second.type_text("q")
    expect second.wait_for_exit(5s) == 1 and saved_farm() == paddock_farm()
    expect second.terminal_output().contains(`"troughs"`)
  })
}

test "drawing goes on while the disk is full, and is saved once there's room" with scenarios {
  on_machine(() => {
    process = start()
    scenarios.main_host().edit_disk(disk => disk.free_bytes = 0)
    press(process, paddock_keys, "Not saved")
    scenarios.main_host().edit_disk(disk => disk.free_bytes = 1 << 30)
    expect becomes_true(1s, () => saved_farm() == paddock_farm())
    expect becomes_true(1s, () => not screen(process).contains("Not saved"))
  })
}

test "a file that isn't a farm is left alone" with scenarios {
  on_machine(() => {
    contents = each(
      "shopping list",
      saved.encode(paddock_farm()).replace(`"name": "Fence"`, `"name": "Other"`),
      saved.encode(paddock_farm()).replace(`"roll_length"`, `"longest_strain": 19, "roll_length"`),
    )
    write_file("farm.json", contents)
    process = start_command("farm.json", has_terminal: true)
    expect process.wait_for_exit(5s) == 1 and read_file("farm.json") == contents
    expect process.terminal_output().contains("can't read the farm")
  })
}

test "it says so if there's no terminal" with scenarios {
  on_machine(() => {
    result = run_command("farm.json")
    expect result.exit_code == 1 and result.stderr.contains("can't use the terminal")
    expect read_file("farm.json") is none
  })
}

test "--report prints the report of a farm that exists, with no terminal" with scenarios {
  on_machine(() => {
    missing = run_command("--report farm.json")
    expect missing.exit_code == 1 and missing.stderr == "fenceplan: there's no such file\n"
    write_file("farm.json", saved.encode(paddock_farm()))
    result = run_command("--report farm.json")
    expect result.exit_code == 0 and result.stdout.contains("0.50 ha  enclosed  NO WATER")
    expect result.stdout.contains("1,200 m")
  })
}

const brook_farm: Str = embed "../examples/brook-farm.json"

test "an older file is left as it was, until the farm is changed" with scenarios {
  on_machine(() => {
    write_file("farm.json", brook_farm)
    printed = run_command("--report farm.json").stdout
    expect printed.contains("Fence (4 strands") and printed.contains("at least 0.00")
    process = start()
    process.type_text("q")
    expect process.wait_for_exit(5s) == 0 and read_file("farm.json") == brook_farm
  })
}

const eight_paddocks: Str = embed "../examples/eight-paddocks.json"

test "a file from before there were strainers has none, and is left as it was" with scenarios {
  on_machine(() => {
    write_file("farm.json", eight_paddocks)
    expect saved_farm() is some(farm)
      and farm.kinds.by_number.values().map(kind => kind.strain_metres) == [none, none]
    expect run_command("--report farm.json").stdout.contains("  5,347.30\n")
    expect read_file("farm.json") == eight_paddocks
  })
}

test "kinds and prices are there the next time, with the same total" with scenarios {
  on_machine(() => {
    write_file("farm.json", saved.encode(two_kinds()))
    first = start()
    press(
      first,
      " LLLLLLLL JJJJJJ HHHHHHHH KKKKKK  2LL JJJJJJ  LL KKKKKK  LL JJJJJJ  LLKKK HHHHHHHH  ",
      "5,347.30",
    )
    first.type_text("q")
    expect first.wait_for_exit(5s) == 0
    expect run_command("--report farm.json").stdout.contains("  5,347.30\n")

    second = start()
    press(second, "", "5,347.30")
    press(second, "eaEquine pen?\rjj\r\r", "at least 5,119.30")
    second.type_text("q")
    expect second.wait_for_exit(5s) == 0
    third = start()
    press(third, "", "at least 5,119.30")
    press(third, "3", "In hand: 3 Equine pen?")
  })
}

test "a longest strain is there the next time, with the same total" with scenarios {
  on_machine(() => {
    write_file("farm.json", saved.encode(two_kinds()))
    first = start()
    press(first, "elll\r200\re LLLLLLLLLL  ", "1,736.50")
    first.type_text("q")
    expect first.wait_for_exit(5s) == 0
    expect saved_farm() is some(farm) and farm.kinds == with_strains().kinds
    expect run_command("--report farm.json").stdout.contains("  1,736.50\n")
    press(start(), "", "1,736.50")
  })
}
