// These tests run the real main on a simulated machine, where waiting takes no time.
import extra/tui
import server/scenarios {
  HostProcess, becomes_true, main_host, power_loss, read_file, remove_file, run_command,
  set_disk_fault, start_command, wait, write_file,
}
import sockets { FakeSignals }
import system { FakeDisk, FakeEnv, FakeLog, FakeStdin, FakeStdout }
import unix { FakeTerminal }
import ./plan { Plan }
import ./samples { h0_plan, plan_of }

test "the terminal is put back after q, Ctrl-C or SIGTERM"
    with Env = FakeEnv { vars: Map(), arguments: ["plan.json"] },
      Fs, Disk, FileInfo, FileControl = FakeDisk.new(),
      Log = FakeLog.new(),
      Signals = FakeSignals.new(),
      Stdin = FakeStdin { input: [], stays_open: true },
      Stdout, Console = FakeStdout.new(),
      Terminal = FakeTerminal.new() {
  // If a key or the signal were lost, the program would rightly keep running.
  run_as_written()
  Stdin.after(1s, "q")
  expect main() == 0 and Terminal.mode is :normal and Stdout.out.contains("Table")

  Stdin.after(1s, "\x03")
  expect main() == 130 and Terminal.mode is :normal

  Signals.after(1s, :term)
  _ = main()
  expect Terminal.mode is :normal and Signals.exit_signal == :term
}

// Puts six straights in the box, and lays one.
const first_piece = "a\t168\t6\r "

test "the plan is saved even if the terminal fails as it's put back"
    with Env = FakeEnv { vars: Map(), arguments: ["plan.json"] },
      Fs, Disk, FileInfo, FileControl = FakeDisk.new(),
      Log = FakeLog.new(),
      Signals = FakeSignals.new(),
      Stdin = FakeStdin { input: [], stays_open: true },
      Stdout, Console = FakeStdout.new(),
      Terminal = FakeTerminal.new() {
  run_as_written()
  Terminal.set_input_mode.answer_next(:done(:normal))
  Terminal.set_input_mode.answer_next(:failed(:other))
  Stdin.after(1s, first_piece + "q")
  expect main() == 0 and Fs.files.has("plan.json")
}

fn shows(program: HostProcess, text: Str) -> Bool {
  becomes_true(2s, () => {
    var pane = tui.Pane.new(80, 24, 0)
    _ = pane.push(program.terminal_output().bytes)
    pane.frame(0).text().contains(text)
  })
}

fn start_planner() -> HostProcess {
  program = start_command("plan.json", has_terminal: true)
  expect shows(program, "Table")
  program
}

fn saved_pieces() -> Int {
  json.decode_saved<Plan>(read_file("plan.json") else return 0).pieces.size
}

test "it says so if there's no terminal" with scenarios {
  scenarios.run(main, autostart: false, () => {
    result = run_command("plan.json")
    expect result.exit_code == 1 and result.stderr.contains("can't use the terminal")
  })
}

test "the plan is saved however the program ends, and carries on from there" with scenarios {
  scenarios.run(main, autostart: false, () => {
    first = start_planner()
    first.type_text(first_piece + each("q", "\x03"))
    expect first.wait_for_exit(1s) is not none and saved_pieces() == 1

    second = start_planner()
    second.type_text(" ")
    wait(10ms)
    second.signal(:term)
    expect second.wait_for_exit(1s) is not none and saved_pieces() == 2
  })
}

test "a mirrored run is the same after quitting and opening the file again" with scenarios {
  scenarios.run(main, autostart: false, () => {
    write_file("plan.json", json.encode(plan_of("SLL")))
    first = start_planner()
    first.type_text("\tmv\rq")
    expect first.wait_for_exit(1s) == 0

    second = start_planner()
    expect shows(second, "3 pieces, 2 open ends")
    expect shows(second, "Open end at (1600, -200), height 0, facing 270°")
    second.type_text("q")
    expect second.wait_for_exit(1s) == 0
  })
}

test "q only closes the list of keys, and quitting while a run is held leaves the file as it was"
    with scenarios {
  scenarios.run(main, autostart: false, () => {
    contents = json.encode(h0_plan("S"))
    write_file("plan.json", contents)
    program = start_planner()
    program.type_text("?")
    expect shows(program, "close a gap from here")
    program.type_text("q")
    expect program.wait_for_exit(1s) is none and not shows(program, "close a gap from here")

    // The third s brings back the largest steps.
    program.type_text("msss\x1b[C")
    expect shows(program, "slide 50 mm") and shows(program, "Held at (718, 500)")
    program.type_text("q")
    expect program.wait_for_exit(1s) == 0 and read_file("plan.json") == contents
  })
}

test "a failed save is flagged and tried again, and the plan is printed if all else fails"
    with scenarios {
  scenarios.run(main, autostart: false, () => {
    program = start_planner()
    set_disk_fault(:full)
    program.type_text(first_piece)
    expect shows(program, "Not saved")
    set_disk_fault(:ok)
    expect becomes_true(1s, () => saved_pieces() == 1)

    set_disk_fault(:full)
    program.type_text(" q")
    expect program.wait_for_exit(1s) == 1 and saved_pieces() == 1
    expect program.terminal_output().count(`"part":1`) == 2
  })
}

// Its inner radius is 360 mm, and it has no lead.
fn with_curved_switch(outer_radius: Int) -> Text {
  `{"parts":[[1,{"shape":{"curved_switch":{"inner_radius":360000000,"inner_angle":30000,"lead":0,`
    + `"outer_radius":`
    + "{outer_radius}"
    + `,"outer_angle":30000,"hand":"left"}},"owned":1}]]}`
}

test "a curved switch with no lead is the same when its file is opened again" with scenarios {
  scenarios.run(main, autostart: false, () => {
    first = start_planner()
    first.type_text("a" + "\x1b[C".repeat(7) + "\r360\r30\r0\r437.5\r30\r1\rq")
    expect first.wait_for_exit(1s) == 0
    saved = json.decode_saved<Plan>(read_file("plan.json") else panic("it was saved"))
    expect saved == json.decode_saved<Plan>(with_curved_switch(437_500_000))

    second = start_planner()
    expect shows(second, "Next: Curved switch L R360 30° /") and shows(second, "0 + R437.5 30°,")
  })
}

test "a file that isn't a valid plan is left alone" with scenarios {
  piece = `{"part":1,"origin":{"point":{"x":0,"y":0}}}`
  invalid: List<Text> = [
    "shopping list",
    `{"milk":2}`,
    `{"pieces":[` + piece + "]}",
    `{"parts":[[1,{"shape":{"straight":168000000},"owned":0}]],"pieces":[` + piece + "]}",
    `{"parts":[[1,{"shape":{"straight":0},"owned":1}]]}`,
    `{"parts":[[1,{"shape":{"crossing":[180000000,180000000,90001,"left"]},"owned":1}]]}`,
    `{"parts":[[1,{"shape":{"double_slip":{"length":1000000000,"angle":5000}},"owned":1}]]}`,
    with_curved_switch(359_000_000),
    with_curved_switch(360_000_000),
  ]

  scenarios.run(
    main,
    autostart: false,
    () => for contents in invalid {
      write_file("plan.json", contents)
      result = run_command("plan.json")
      expect result.exit_code == 1 and result.stderr.contains("valid plan")
      expect read_file("plan.json") == contents
    },
  )
}

test "when two copies save at once, one wins and the other says so" with scenarios {
  scenarios.run(main, autostart: false, () => {
    (first, second) = (start_planner(), start_planner())
    first.type_text(first_piece)
    second.type_text(first_piece + " ")
    wait(2s)

    (winner, loser, losing_pieces) = if saved_pieces() == 1 {
      (first, second, 2)
    } else {
      (second, first, 1)
    }

    expect shows(loser, "W overwrites it") and not shows(winner, "Not saved")
    loser.type_text("Wq")
    expect loser.wait_for_exit(2s) == 0 and saved_pieces() == losing_pieces
  })
}

// Six straights of 168 mm, one of which is laid.
const one_straight = `{"parts":[[1,{"shape":{"straight":168000000},"owned":6}]],`
  + `"pieces":[{"part":1,"origin":{"point":{"x":100000000,"y":100000000}}}]}`

const changed_elsewhere = "it's printed above: something else changed the file"

fn open_one_straight() -> HostProcess {
  write_file("plan.json", one_straight)
  start_planner()
}

// Returns a program that has laid a second piece, and saved it.
fn with_two_saved() -> HostProcess {
  program = open_one_straight()
  program.type_text(" ")
  wait(1s)
  expect saved_pieces() == 2
  program
}

// The exit codes if all is well, and if the plan had to be printed.
table Exit | usual_code: Int | failure_code: Int {
  q        | 0               | 1
  ctrl_c   | 130             | 1
  sigterm  | 143             | 143
  sighup   | 129             | 129
}

fn leave(program: HostProcess, exit: Exit) -> Int? {
  match exit {
    :q => program.type_text("q")
    :ctrl_c => program.type_text("\x03")
    :sigterm => program.signal(:term)
    :sighup => program.signal(:hup)
  }

  program.wait_for_exit(2s)
}

// Returns the number of pieces in the plan that was printed on leaving, if one was.
fn printed_pieces(program: HostProcess) -> Int? {
  output = program.terminal_output()
  start = try output.find_bytes(`{"settings"`)
  json.decode_saved<Plan>(output[start..].cut('\r').0).pieces.size
}

test "a copy whose saved work was overwritten by another prints it on leaving" with scenarios {
  scenarios.run(main, autostart: false, () => {
    (first, second) = (open_one_straight(), start_planner())
    first.type_text("   ")
    wait(1s)
    second.type_text(" ")
    wait(1s)
    second.type_text("W")
    expect leave(second, :q) == 0

    expect leave(first, :q) == 1
    expect printed_pieces(first) == 4 and first.terminal_output().contains(changed_elsewhere)
    expect saved_pieces() == 2
  })
}

test "a file that was replaced is left alone on leaving, and the plan is printed" with scenarios {
  scenarios.run(main, autostart: false, () => {
    program = with_two_saved()
    write_file("plan.json", "shopping list")
    exit = each(Exit.all)
    expect leave(program, exit) == exit.failure_code
    expect printed_pieces(program) == 2 and program.terminal_output().contains(changed_elsewhere)
    expect read_file("plan.json") == "shopping list"
  })
}

test "a file that can't be read is left alone on leaving, and the plan is printed" with scenarios {
  scenarios.run(main, autostart: false, () => {
    program = with_two_saved()
    write_file("plan.json", "shopping list")
    main_host().edit_disk((edit disk) => disk.denied = ["plan.json"])
    expect leave(program, :q) == 1
    expect printed_pieces(program) == 2 and program.terminal_output().contains("denied")

    main_host().edit_disk((edit disk) => disk.denied = [])
    expect read_file("plan.json") == "shopping list"
  })
}

test "a file that was deleted is saved again on leaving" with scenarios {
  scenarios.run(main, autostart: false, () => {
    program = with_two_saved()
    remove_file("plan.json")
    exit = each(Exit.all)
    expect leave(program, exit) == exit.usual_code
    expect printed_pieces(program) is none and saved_pieces() == 2
  })
}

test "the plan is printed on leaving if its deleted file can't be saved again" with scenarios {
  scenarios.run(main, autostart: false, () => {
    program = with_two_saved()
    remove_file("plan.json")
    set_disk_fault(:full)
    expect leave(program, :q) == 1
    expect printed_pieces(program) == 2 and program.terminal_output().contains("can't save")
  })
}

test "an exact copy of the file will do on leaving, even on a full disk" with scenarios {
  scenarios.run(main, autostart: false, () => {
    program = with_two_saved()
    contents = read_file("plan.json") else panic("it was saved")
    remove_file("plan.json")
    write_file("plan.json", contents)
    set_disk_fault(each(:ok, :full), optional: true)
    expect leave(program, :q) == 0
    expect printed_pieces(program) is none and read_file("plan.json") == contents
  })
}

test "leaving a plan that was only looked at does nothing, whatever became of its file"
    with scenarios {
  scenarios.run(main, autostart: false, () => {
    program = open_one_straight()
    program.type_text("\t")
    if each(true, false) { remove_file("plan.json") } else { write_file("plan.json", "milk") }
    contents = read_file("plan.json")
    expect leave(program, :q) == 0
    expect printed_pieces(program) is none and not program.terminal_output().contains("trackplan:")
    expect read_file("plan.json") == contents
  })
}

// The modeler does the first four. Something else does the rest to the file.
type Event = lay | undo | look | press_w | delete | empty | add_space | put_back_original
type Events = List<Event> where it.size <= 8

fn play(program: HostProcess, event: Event) {
  match event {
    :lay => program.type_text(" ")
    :undo => program.type_text("u")
    :look => program.type_text("\t")
    :press_w => program.type_text("W")
    :delete => remove_file("plan.json")
    :empty => write_file("plan.json", "")
    :add_space => write_file("plan.json", ((read_file("plan.json") else "").bytes) + " ")
    :put_back_original => write_file("plan.json", one_straight)
  }
}

test "a changed plan ends up saved or printed, and only W overwrites another's change" (
  events: Events,
  exit: Exit,
) with scenarios {
  set_time_limit(120s)
  scenarios.run(main, autostart: false, () => {
    program = open_one_straight()
    var pieces = 1, is_changed = false, is_unsaved = false, own = read_file("plan.json")
    for event in events + [each(Event.all)] {
      before = read_file("plan.json")
      play(program, event)
      found = if event is :press_w { before } else { read_file("plan.json") }
      if (event is :lay and pieces < 6) or (event is :undo and pieces > 1) {
        pieces += if event is :lay { 1 } else { -1 }
        (is_changed, is_unsaved) = (true, true)
      }

      wait(1s)
      if is_unsaved and (found is none or found == own or event is :press_w) {
        expect saved_pieces() == pieces
        (is_unsaved, own) = (false, read_file("plan.json"))
      } else {
        expect read_file("plan.json") == found
      }
    }

    // A change counts even if it's undone, and there's no time to save either.
    if each(false, true) {
      program.type_text("xu")
      wait(10ms)
      is_changed = true
    }

    found = read_file("plan.json")
    code = leave(program, exit)
    if not is_changed {
      expect code == exit.usual_code and printed_pieces(program) is none
      expect read_file("plan.json") == found
    } else if found is none or found == own {
      expect code == exit.usual_code and printed_pieces(program) is none
      expect saved_pieces() == pieces
    } else {
      expect code == exit.failure_code and printed_pieces(program) == pieces
      expect program.terminal_output().contains(changed_elsewhere)
      expect read_file("plan.json") == found
    }
  })
}

test "a power cut loses at most the last moment's work" with scenarios {
  scenarios.run(main, autostart: false, () => {
    program = start_planner()
    program.type_text(first_piece)
    wait(1s)
    program.type_text(" ")
    wait(save_interval + each(-1ms, 0ms, 1ms))
    power_loss()
    expect 1 <= saved_pieces() <= 2
  })
}

test "--print needs a plan, but no terminal" with scenarios {
  scenarios.run(main, autostart: false, () => {
    missing = run_command("plan.json --print")
    expect missing.exit_code == 1 and missing.stderr.contains("there's no plan")

    program = start_planner()
    program.type_text(first_piece + " q")
    expect program.wait_for_exit(1s) == 0
    printed = run_command("plan.json --print")
    expect printed.exit_code == 0 and printed.stdout.contains("2  Straight 168      4")
  })
}

test "p writes a page to print, or says why it can't" with scenarios {
  scenarios.run(main, autostart: false, () => {
    program = start_planner()
    program.type_text(first_piece + "p")
    expect shows(program, "Wrote plan.json.html")
    expect read_file("plan.json.html") is some(written)
      and written.contains("<td>Straight 168</td>")

    set_disk_fault(:full)
    program.type_text(" p")
    expect shows(program, "Not printed")
  })
}
