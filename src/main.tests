// The commands write, read, recover and station, and what holds of every command. The tests of
// format, play, forecast and damage have files of their own.
import server/scenarios {
  check_all_or_nothing, check_concurrent, read_file_bytes, run_command, write_file,
}
import ./commands {
  chip_bytes, cut_frail_chip, damage_slot, expect_warning, failure, on_new_machine, printed,
  small_chip, wide_chip, with_chip,
}

test "pages are written and read" with scenarios {
  with_chip(small_chip, () => {
    expect printed("write chip 2=C0ffee 0=0102030405060708") == ""
    expect printed("read chip") == "0=0102030405060708\n1=0000000000000000\n2=c0ffee0000000000\n"
    expect printed("write chip 0=") == ""
    expect printed("read chip 2 0") == "2=c0ffee0000000000\n0=0000000000000000\n"
  })
}

test "an addition counts on from the station, and can share a commit" with scenarios {
  with_chip(small_chip, () => {
    _ = printed("station chip --kinds 1 --faults 3")
    expect printed("write chip 1+255 2=ab") == ""
    expect printed("read chip") == "0=0000000000000003\n1=0000000000000102\n2=ab00000000000000\n"
    expect printed("station chip --kinds 1 --faults 1") == "fault 1: 259\ntotal: 4\n"
  })
}

test "an addition that can't be made writes nothing" with scenarios {
  with_chip(small_chip, () => {
    _ = printed("write chip 1+18446744073709551614")
    _ = printed("write chip 1+1")
    damage_slot(0)
    before = chip_bytes()
    expect run_command("write chip 2=01 1+1")
      == failure(2, "the count in page 1 can't go that high")
    expect run_command("write chip 2=01 0+1") == failure(5, "page 0 is damaged")
    expect run_command("write chip 0+1 0=01") == failure(2, "page 0 is given twice")
    expect run_command("write chip 0+1 3+1") == failure(2, "there's no page 3: the last is 2")
    expect chip_bytes() == before

    _ = printed("format narrow --page-size 7")
    expect run_command("write narrow 0=01 1+1")
      == failure(2, "page 1 is too small for a count, which takes 8 bytes")
    expect printed("read narrow 0") == "0=00000000000000\n"
  })
}

test "a wrong request is refused, and leaves the file alone" with scenarios {
  with_chip(small_chip, () => {
    before = chip_bytes()
    for change in ["1", "1=f", "1=zz", "=00", "x=00", "99999999999999999999=00"] {
      expect run_command("write chip 0=01 {change}")
        == failure(2, "change 2 isn't PAGE=HEX, such as 3=00ff, or PAGE+N, such as 3+1")
    }

    expect run_command("write chip 3=00") == failure(2, "there's no page 3: the last is 2")
    expect run_command("read chip 0 3") == failure(2, "there's no page 3: the last is 2")
    expect run_command("write chip 1=00 1=01") == failure(2, "page 1 is given twice")
    expect run_command("write chip 0= 1= 2=")
      == failure(2, "too many pages for one commit, which holds 2")
    expect run_command("write chip 0=010203040506070809")
      == failure(2, "too many bytes for page 0, which holds 8")
    expect run_command("format chip").exit_code == 1
    expect run_command("format other --gap-every 0").exit_code == 2
    expect run_command("write other 0=00") == failure(1, "\"other\": no such file or folder")
    expect chip_bytes() == before and read_file_bytes("other") is none
  })
}

test "a commit happens with the last byte of its last entry" with scenarios {
  with_chip(small_chip, () => {
    expect run_command("write chip 0=aa 1=bb --cut-after 85") == failure(3, "the power was cut")
    expect printed("read chip 0 1") == "0=0000000000000000\n1=0000000000000000\n"

    expect run_command("write chip 0=aa 1=bb --cut-after 86") == failure(3, "the power was cut")
    expect printed("read chip 0 1") == "0=aa00000000000000\n1=bb00000000000000\n"

    expect run_command("recover chip --cut-after 50") == failure(3, "the power was cut")
    expect printed("recover chip") == ""
    expect printed("recover chip --cut-after 0") == ""  // There's nothing left to write.
    expect printed("read chip 0 1") == "0=aa00000000000000\n1=bb00000000000000\n"
  })
}

test "wear is kept between runs, and looking at a chip doesn't wear it" with scenarios {
  with_chip(small_chip, () => {
    for _ in 0..3 { _ = printed("write chip 1=01") }
    _ = run_command("write chip 1=02 --cut-after 44")
    before = chip_bytes()

    expect printed("report chip").contains("\n   1  page 1        4  #")
    _ = printed("read chip")
    expect printed("forecast chip --kinds 2 --faults 9").starts_with("nothing wears out in 9 more")
    expect chip_bytes() == before
  })
}

test "the station's counts carry on from one run to the next" with scenarios {
  with_chip(small_chip, () => {
    expect printed("station chip --kinds 1 --faults 30") == "fault 1: 30\ntotal: 30\n"
    expect run_command("station chip --kinds 1 --cut-after 90") == failure(3, "the power was cut")
    expect printed("station chip --kinds 1 --faults 0") == "fault 1: 31\ntotal: 31\n"
    expect run_command("station chip").exit_code == 2
  })
}

test "a worn-out chip refuses the commit, and can still be read" with scenarios {
  with_chip(small_chip, () => {
    expect_warning("format frail --page-size 1 --gap-every 16 --endurance 1", ": try --gap-every 1")
    _ = printed("write frail 5=01")
    expect run_command("write frail 5=02")
      == failure(4, "slot 5 is worn out, so the commit wasn't made")
    expect printed("read frail 5") == "5=01\n"
  })
}

// The cut comes in page 1's own slot, and uses up the last write that it tolerates.
test "a recovery that wear stops doesn't deny the commit" with scenarios {
  on_new_machine(() => {
    expect_warning("format chip --pages 2 --page-size 1 --journal 8 --endurance 1")
    expect run_command("write chip 1=03 --cut-after 40") == failure(3, "the power was cut")
    expect run_command("recover chip")
      == failure(4, "slot 1 is worn out, so what the cut left can't be finished")
    expect printed("read chip") == "0=00\n1=03\n"
  })
}

// `pages` is what the chip reads as once the latest commit that was asked for has been made.
fn expect_no_false_denial(command: Str, pages: Str) {
  is_denied = run_command(command).stderr.contains("the commit wasn't made")
  expect not (is_denied and printed("read chip") == pages)
}

test "after any cut on a frail chip, a commit is denied only if it isn't there" with scenarios {
  (endurance, cut) = (each(1..=2), each(0..8) * 36 + 4)
  on_new_machine(() => {
    expect_warning(
      "format chip --pages 2 --page-size 1 --journal 8 --gap-every 1 --endurance {endurance}"
    )
    expect_no_false_denial("write chip 0=01 1=01 --cut-after {cut}", "0=01\n1=01\n")
    expect_no_false_denial("recover chip", "0=01\n1=01\n")
    expect_no_false_denial("write chip 0=02 1=02", "0=02\n1=02\n")
  })
}

test "with --if-changed, write commits just the changes that remain, in their order"
    with scenarios {
  with_chip(wide_chip, () => {
    _ = printed("write chip 1=ab 2+7")
    write_file("twin", chip_bytes())
    expect printed("write chip 3=01 1=AB00 0+1 --if-changed") == ""
    expect printed("write chip 2+0 4= 1=ab --if-changed --cut-after 0") == ""
    _ = printed("write twin 3=01 0+1")
    expect read_file_bytes("twin") == chip_bytes()

    _ = printed("write chip 1=ab 2+0")
    expect printed("report chip").contains("after 6 writes")
  })
}

test "with --if-changed, a request is checked as it's given" with scenarios {
  with_chip(small_chip, () => {
    before = chip_bytes()
    for changes in ["0= 1= 2=", "0= 0=01", "0+0 0+0", "3=", "0=000000000000000000"] {
      outcome = run_command("write chip {changes} --if-changed")
      expect outcome.exit_code == 2 and outcome == run_command("write chip {changes}")
    }

    expect run_command("recover chip --if-changed").exit_code == 2
    expect chip_bytes() == before

    _ = printed("format narrow --page-size 7")
    expect run_command("write narrow 1+0 --if-changed")
      == failure(2, "page 1 is too small for a count, which takes 8 bytes")
  })
}

test "a damaged page never counts as unchanged" with scenarios {
  with_chip(small_chip, () => {
    damage_slot(0)
    before = chip_bytes()
    expect run_command("write chip 1=01 0+0 --if-changed") == failure(5, "page 0 is damaged")
    expect chip_bytes() == before
    expect printed("write chip 0= --if-changed") == ""
    expect printed("read chip 0") == "0=0000000000000000\n"
  })
}

// The cuts come after the entries, after the first page, and in the first move.
test "a write with nothing left still finishes what a cut left undone" with scenarios {
  bytes = each(86, 129, 180)
  with_chip(small_chip, () => {
    expect run_command("write chip 0=aa 1=bb --cut-after {bytes}").exit_code == 3
    write_file("twin", chip_bytes())
    expect run_command("write chip 0=aa 1=bb --if-changed --cut-after 0").exit_code == 3
    expect printed("write chip 0=aa 1=bb --if-changed") == ""
    _ = printed("recover twin")
    expect read_file_bytes("twin") == chip_bytes()
  })
}

test "wear doesn't refuse a write with nothing left" with scenarios {
  on_new_machine(() => {
    cut_frail_chip(150)  // Both pages are in their own slots, and a move waits for a worn one.
    before = chip_bytes()
    expect printed("write chip 0=aa 1=bb --if-changed") == ""
    expect run_command("write chip 0=aa 2=cc --if-changed").exit_code == 4
    expect chip_bytes() == before
  })
}

test "a commit that can't be finished isn't reported as done for being unchanged" with scenarios {
  on_new_machine(() => {
    cut_frail_chip(110)  // Page 0 is in its own slot, and page 1's is torn.
    before = chip_bytes()
    for changes in ["0=aa", "2= 1=bb"] {
      expect run_command("write chip {changes} --if-changed")
        == failure(4, "slot 1 is worn out, so what the cut left can't be finished")
    }

    expect printed("write chip 2= --if-changed") == ""
    expect chip_bytes() == before
  })
}

test "whatever the real disk does, a commit is all or nothing" with scenarios {
  set_time_limit(120s)

  // After eight writes, the next moves are of pages and not of the journal.
  earlier_commits = each(0, 4)
  with_chip(small_chip, () => {
    for _ in 0..earlier_commits { _ = printed("write chip 0=01 2=02") }
    check_all_or_nothing("write chip 1=aa 2=bb", reads: ["read chip"], ignored_files: ["chip"])
  })
}

table Concurrent | arguments: Str {
  station        | "station chip --kinds 2 --faults 2"
  write          | "write chip 0=01 1=02"
  other_write    | "write chip 1=03 2=04"
  addition       | "write chip 0+1 1+2"
  read           | "read chip"
  format         | "format other"
}

test "two commands at once act as if one ran after the other" with scenarios {
  set_time_limit(120s)
  (first, second) = (each(Concurrent.all), each(Concurrent.all))
  with_chip(small_chip, () => check_concurrent(first.arguments, second.arguments, reads: [
    "read chip",
  ]))
}
