// These tests run the real main on a simulated machine. They're about its command line, its exit
// codes and its folder, and command/ has a file for each other subject.
import server/scenarios { CommandResult, run_command, start_command, write_file }
import ./paperwork { listing_of, manifest_of, report_of }
import ./sheets { Sheet }
import ./command/samples { a_is_safe, two_cards }

// Plays the scene on a machine that has the sheets in the folder `shoot`.
pub fn in_shoot(sheets: [Sheet], scene: fn()) {
  scenarios.run(main, autostart: false, () => {
    for sheet in sheets { add_to_shoot(sheet) }
    scene()
  })
}

// This replaces any sheet with the same name.
pub fn add_to_shoot(sheet: Sheet) { write_file("shoot/{sheet.name}", sheet.text) }

pub fn expect_run(sheets: [Sheet], args: Str, expected: CommandResult) {
  in_shoot(sheets, () => { expect run_command(args) == expected })
}

pub fn refused(message: Str) -> CommandResult {
  CommandResult { exit_code: 2, stderr: "safe-to-wipe: {message}\n" }
}

const example = embed "../example/"
const example_output: [u8] = embed "../test/example.out"

const lists_example = embed "../example-lists/"
const lists_output: [u8] = embed "../test/example-lists.out"

test "the README's first card" with scenarios {
  stdout = """
    SAFE TO WIPE  A001: 2 files with at least 2 copies
      counted on RAID (2 files), SSD 1 (2 files)

    1 of 1 card can be wiped.

    """

  scenarios.run(main, autostart: false, files: example, () => {
    expect run_command(". A001") == CommandResult { stdout }
  })
}

test "the README's example" with scenarios {
  scenarios.run(main, autostart: false, files: example, () => {
    result = run_command(".")
    expect result.exit_code == 1 and result.stdout.bytes == example_output
  })
}

test "the README's example with hash lists" with scenarios {
  scenarios.run(main, autostart: false, files: lists_example, () => {
    result = run_command(".")
    expect result.exit_code == 0 and result.stdout.bytes == lists_output
  })
}

test "every card gets a verdict, and one that isn't safe makes the exit code 1" with scenarios {
  stdout = """
    SAFE TO WIPE  A: 1 file with at least 2 copies
      counted on RAID (1 file), SSD (1 file)

    DO NOT WIPE   B: 1 of 1 file short of 2 copies
      b.mov has 1 copy, and needs 2
        Media:b.mov counts, on RAID

    1 of 2 cards can be wiped.

    """

  in_shoot(two_cards(), () => {
    expect run_command("shoot") == CommandResult { exit_code: 1, stdout }
  })
}

test "the exit code is about the cards and the number of copies that were asked for"
    with scenarios {
  in_shoot(two_cards(), () => {
    expect run_command("shoot A a") == CommandResult { stdout: a_is_safe }
    expect run_command("shoot A B").exit_code == 1
    expect run_command("shoot A C").exit_code == 1
    expect run_command("shoot --copies 1").exit_code == 0
    expect run_command("shoot A -c 3").exit_code == 1
    expect run_command("shoot --copies 0").exit_code == 2
  })
}

test "a card that only a camera report knows of is judged too" with scenarios {
  in_shoot(two_cards(), () => {
    add_to_shoot(report_of(["c,C"], name: "day2.csv"))
    result = run_command("shoot --copies 1")
    expect result.exit_code == 1 and result.stdout.contains("DO NOT WIPE   C: no listing")
  })
}

test "verdicts that nobody saw aren't a success" with scenarios {
  in_shoot(two_cards(), () => {
    process = start_command("shoot A")
    process.close_output()
    expect process.wait_for_exit(1m) == 3
  })
}

test "input that can't be used gets no verdicts" with scenarios {
  in_shoot(two_cards(), () => {
    expect run_command("elsewhere") == refused("elsewhere/cards: no such file or folder")

    add_to_shoot(manifest_of(["Media,a.mov,5,,bad"], name: "audit.txt"))
    expect run_command("shoot A") == refused(
      `backups/audit.txt:2: the status "bad" isn't verified, unverified, failed or missing`
    )
  })
}

test "a shoot with no cards isn't reported as safe" with scenarios {
  in_shoot(two_cards(), () => {
    add_to_shoot(listing_of([]))
    add_to_shoot(report_of([]))
    expect run_command("shoot") == refused("there are no cards to judge")
  })
}

test "hidden files are passed over" with scenarios {
  in_shoot(two_cards(), () => {
    write_file("shoot/cards/.DS_Store", "junk")
    write_file("shoot/backups/.trash/old.csv", "junk")
    expect run_command("shoot A").exit_code == 0
  })
}

test "a manifest that isn't text stops the run, and isn't passed over" with scenarios {
  in_shoot(two_cards(), () => {
    audit = manifest_of(["Media,a.mov,,,failed"])
    write_file("shoot/backups/audit.csv", concat([audit.text, "\n", [u8(255)]]))
    result = run_command("shoot A")
    expect result.exit_code == 2 and result.stdout == ""
  })
}

test "a heading that ends in a no-break space is still read" with scenarios {
  in_shoot(two_cards(), () => {
    add_to_shoot(manifest_of(["Media,4A-1.mov,,,missing,a.mov"], more: "renamed_from\u{a0}"))
    expect run_command("shoot A").exit_code == 1
  })
}
