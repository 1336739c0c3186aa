// What the commands do with a chip whose file is damaged.
import codec
import crc
import server/scenarios { CommandResult, run_command, write_file }
import ./chip { PowerCut }
import ./commands {
  cell_start, chip_bytes, damage_slot, damage_wear_count, failure, on_new_machine, printed,
  small_chip, with_chip,
}
import ./helpers { RandomCommit, Shape, commit, contents, new_store, restarted }
import ./record { Page }
import ./store { Store }

test "damage is reported, and the other pages are still printed" with scenarios {
  with_chip(small_chip, () => {
    damage_slot(0)
    expect run_command("read chip 0 1")
      == CommandResult { ..failure(5, "page 0 is damaged"), stdout: "1=0000000000000000\n" }

    write_file("chip", "hello")
    expect run_command("read chip") == failure(5, "the file isn't a chip, or its label is damaged")
  })
}

test "a damaged wear count stops commits and the report, but not reading" with scenarios {
  with_chip(small_chip, () => {
    _ = printed("write chip 1=aa")
    damage_wear_count(11)
    before = chip_bytes()

    damage = failure(5, "the file has a wear count that's damaged")
    expect run_command("read chip 1") == CommandResult { ..damage, stdout: "1=aa00000000000000\n" }
    for command in ["write chip 2=01", "recover chip", "report chip", "forecast chip --kinds 2"] {
      expect run_command(command) == damage
    }

    expect chip_bytes() == before
  })
}

// Six writes leave the gap in slot 5, and pages 0 to 2 in slots 0 to 2.
test "any damage within one cell of the file costs at most the page in it" with scenarios {
  set_time_limit(120s)
  slot = each(0..12)
  with_chip(small_chip, () => {
    for changes in ["0=aa 1=01", "1=bb 2=02", "2=cc 0=aa"] { _ = printed("write chip {changes}") }
    whole = chip_bytes()
    pages = printed("read chip")
    others = pages.lines().filter(line => not line.starts_with("{slot}=")).join("\n") + "\n"

    // Each byte in turn, and then all of the cell up to it.
    (start, end) = (cell_start(slot), cell_start(slot + 1))
    for last in start..end {
      for first in [last, start] {
        var bytes = copy whole
        for at in first..=last { bytes[at] ^= 0xff }
        write_file("chip", bytes)
        outcome = run_command("read chip")
        expect outcome.stdout == pages or (outcome.stdout == others and outcome.exit_code == 5)
      }
    }
  })
}

test "the station doesn't count on from a damaged page" with scenarios {
  with_chip(small_chip, () => {
    damage_slot(0)
    before = chip_bytes()
    expect run_command("station chip --kinds 2") == failure(5, "page 0 is damaged")
    expect chip_bytes() == before
  })
}

const lost_commit = "gapring: the last commit is lost, since only part of it is left\n"

// The cut comes once page 0 is in its own slot. Slot 12 has the entry of page 1.
test "a cut and one damaged entry don't hide the other pages" with scenarios {
  with_chip("--pages 8 --page-size 1", () => {
    _ = printed("write chip 0=0a 1=0b 5=0c")
    expect run_command("write chip 0=aa 1=bb --cut-after 108") == failure(3, "the power was cut")
    damage_slot(12)
    before = chip_bytes()

    expect run_command("read chip") == CommandResult {
      exit_code: 5,
      stdout: "1=0b\n2=00\n3=00\n4=00\n5=0c\n6=00\n7=00\n",
      stderr: lost_commit + "gapring: page 0 is damaged\n",
    }

    expect run_command("read chip 5")
      == CommandResult { exit_code: 5, stdout: "5=0c\n", stderr: lost_commit }
    expect chip_bytes() == before
  })
}

// Commits these pages to the file named chip, and to its twin in memory.
fn write_to_both(edit twin: Store, pages: [Page], cut_after: Size) {
  changes = pages.map(page => "{page.number}={codec.hex(page.contents)}").join(" ")
  twin.cut_power_after(cut_after)
  var exit_code = 0
  commit(edit twin, pages) catch PowerCut(_) { exit_code = 3 }
  twin = restarted(twin)
  expect run_command("write chip {changes} --cut-after {cut_after}").exit_code == exit_code
}

// Damages each slot of the file in turn. `earlier` is the pages before the commit that was cut.
fn expect_the_other_pages(twin: Store, earlier: [List<u8>], unfinished: [Page]) {
  whole = chip_bytes()
  for slot in 0..twin.chip.slots.size {
    write_file("chip", whole)
    damage_slot(slot)
    outcome = run_command("read chip")
    lines = outcome.stdout.lines()

    // The pages that it prints are all from before the commit, or all from after it.
    expect [copy earlier, contents(twin)].any(pages => {
      expected = List.filled_by(pages.size, number => "{number}={codec.hex(pages[number])}")
      lines.all(line => expected.any(other => other == line))
    })

    for number in 0..earlier.size {
      if lines.any(line => line.starts_with("{number}=")) { continue }
      expect twin.counters.page_slot(number) == slot
        or unfinished.any(page => page.number == number)
      expect outcome.exit_code == 5 and outcome.stderr.contains("page {number} is damaged\n")
    }
  }
}

test "after any cut, one damaged slot hides only its page and those of the unfinished commit" (
  shape: Shape,
  commits: List<RandomCommit>,
  last: RandomCommit,
) with scenarios {
  set_time_limit(120s)
  layout = shape.layout()
  on_new_machine(() => {
    options = "--pages {layout.pages} --journal {layout.journal} --gap-every {layout.gap_every}"
    _ = printed("format chip --page-size 2 {options}")
    var twin = new_store(layout)
    for drawn in commits.first_items(20) { write_to_both(edit twin, drawn.pages(layout), 9999) }

    // The cuts come before and inside each write of an entry or a page, and of the first move.
    before = chip_bytes()
    pages = last.pages(layout)
    for halves in 0..=4 * pages.size + 4 {
      write_file("chip", before)
      var cut = copy twin
      write_to_both(edit cut, pages, halves * record.slot_size(layout) / 2)
      expect_the_other_pages(cut, contents(twin), if cut.stranded.is_empty() { [] } else { pages })
    }
  })
}

test "a chip that could only show half a commit can only be read, and is left alone"
    with scenarios {
  with_chip(small_chip, () => {
    expect run_command("write chip 0=aa 1=bb --cut-after 129") == failure(3, "the power was cut")
    damage_slot(4)  // It has the entry of page 1.
    before = chip_bytes()

    expect run_command("read chip 1")
      == CommandResult { exit_code: 5, stdout: "1=0000000000000000\n", stderr: lost_commit }
    expect run_command("read chip 3") == CommandResult {
      exit_code: 2,
      stderr: lost_commit + "gapring: there's no page 3: the last is 2\n",
    }

    refusal = failure(5, "the journal is too damaged to say where the pages are")
    expect run_command("write chip 2=01") == refusal
    for command in ["recover", "report", "station --kinds 2", "forecast --kinds 2"] {
      expect run_command("{command} chip") == refusal
    }

    expect chip_bytes() == before

    // Damage to the whole cell takes its wear count too.
    damage_wear_count(4)
    expect run_command("read chip 1") == CommandResult {
      exit_code: 5,
      stdout: "1=0000000000000000\n",
      stderr: lost_commit + "gapring: the file has a wear count that's damaged\n",
    }

    expect run_command("recover chip") == refusal
  })
}

// The abandoned commit's entry for page 1 is in slot 13, and the gap takes that slot before the
// journal can write over it. Then all that the journal has of the next two commits is damaged.
test "an abandoned commit's entry isn't shown as part of later commits" with scenarios {
  with_chip("--pages 4 --page-size 1 --journal 14 --gap-every 1", () => {
    for _ in 0..4 { _ = printed("write chip 3=01") }
    expect run_command("write chip 0=aa 1=00 2=aa --cut-after 72").exit_code == 3
    _ = printed("write chip 0=bb")
    expect run_command("write chip 0=cc 1=cc --cut-after 144").exit_code == 3
    for slot in [12, 14, 15, 16] { damage_slot(slot) }

    expect run_command("read chip") == CommandResult {
      exit_code: 5,
      stdout: "2=00\n3=01\n",
      stderr: lost_commit + "gapring: page 0 is damaged\ngapring: page 1 is damaged\n",
    }

    expect run_command("recover chip")
      == failure(5, "the journal is too damaged to say where the pages are")
  })
}

// Page 2 has moved, and the next move has reused its old slot, when the note of its move is
// damaged.
test "a page isn't lost with the note of its move" with scenarios {
  with_chip("--pages 3 --page-size 1 --journal 8 --gap-every 1", () => {
    for changes in ["2=77", "0=01", "0=01 1=01", "0=01 1=01", "0=01 1=01"] {
      _ = printed("write chip {changes}")
    }

    expect run_command("write chip 0=aa 1=bb --cut-after 252") == failure(3, "the power was cut")
    damage_slot(6)  // It has that note.

    expect printed("read chip") == "0=aa\n1=bb\n2=77\n"
    expect printed("recover chip") == ""
    expect printed("read chip") == "0=aa\n1=bb\n2=77\n"
  })
}

// The cut comes as the commit's second move tears page 2's old slot. Slot 4 has the commit's entry
// of page 0, and slot 6 the note of its first move.
test "a commit's own move is found when its note and an entry are both damaged" with scenarios {
  with_chip("--pages 3 --page-size 1 --journal 8 --gap-every 1", () => {
    for changes in ["2=77", "0=01", "0=01 1=01", "0=01 1=01", "0=01 1=01"] {
      _ = printed("write chip {changes}")
    }

    expect run_command("write chip 0=aa 1=bb --cut-after 232") == failure(3, "the power was cut")
    for slot in [4, 6] { damage_slot(slot) }
    expect printed("read chip") == "0=aa\n1=bb\n2=77\n"
  })
}

// Page 2 has moved and then been written, when the note of that move and the entry of that write
// are both damaged. Its old slot, now the gap, still has what it held before.
test "a page's old slot isn't read when its new one is newer" with scenarios {
  with_chip("--pages 3 --page-size 1 --journal 4 --gap-every 2", () => {
    for value in 0..10 { _ = printed("write chip 2=0{value}") }
    _ = printed("write chip 2=ff")
    for slot in [6, 7] { damage_slot(slot) }

    expect printed("read chip") == "0=00\n1=00\n2=ff\n"
    expect printed("recover chip") == ""
    expect printed("read chip") == "0=00\n1=00\n2=ff\n"
  })
}

// Each value is a byte and its CRC-32C. Slot 32 has the first commit's entry for page 0.
test "two commits that were cut aren't joined when their records carry checksums" with scenarios {
  with_chip("", () => {
    zeros = printed("read chip 0 1")
    expect run_command("write chip 0=0152d016a0 1=02a62346b3 --cut-after 134").exit_code == 3
    damage_slot(32)

    expect run_command("write chip 0=03a5a02d41 1=044ec4e795 --cut-after 67").exit_code == 3
    expect printed("read chip 0 1") == zeros
  })
}

// Pages 0 and 1, each as 1,000 zeros, this byte and its CRC-32.
fn long_records(value: u8) -> Text {
  hex = codec.hex(concat([List.filled(1000, u8(0)), [value], crc.crc32(0, [value]).le_bytes()]))
  "0={hex} 1={hex}"
}

test "a lost sector doesn't bring back an old record that carries a checksum" with scenarios {
  with_chip("--pages 4 --page-size 2048 --journal 8 --gap-every 1000", () => {
    for value in 1..=4 { _ = printed("write chip {long_records(u8(value))}") }
    (fourth, pages) = (chip_bytes(), printed("read chip 0 1"))
    expect run_command("write chip {long_records(5)} --cut-after 4166").exit_code == 3

    // The disk loses the second sector that begins in slot 4, which has the entry of page 0.
    sector = cell_start(4).round_up(512) + 512
    var bytes = chip_bytes()
    bytes[sector..sector + 512].copy_from(fourth[sector..sector + 512])
    write_file("chip", bytes)

    expect printed("read chip 0 1") == pages
  })
}
