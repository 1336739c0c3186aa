// Worked cases of play: without options, then with --mark, and then with --if-changed.
// play_rules.tests has the generated ones.
import server/scenarios { CommandResult, read_file_bytes, run_command, write_file }
import ./commands {
  chip_bytes, cut_frail_chip, damage_slot, expect_warning, failure, on_new_machine, printed,
  small_chip, unfinished_line, wide_chip, with_chip,
}

test "play leaves the file that a write of each line would" with scenarios {
  with_chip(small_chip, () => {
    write_file("twin", chip_bytes())
    write_file("log", "# Monday\n0+1 1=ab\n\n1+1\t2+1\r\n0+300")
    expect printed("play chip log") == "played 3 commits, skipped 0\n"
    for changes in ["0+1 1=ab", "1+1 2+1", "0+300"] { _ = printed("write twin {changes}") }
    expect read_file_bytes("twin") == chip_bytes()

    write_file("log", "0+1\n")
    expect printed("play chip log") == "played 1 commit, skipped 0\n"
    expect printed("read chip 0") == "0=000000000000012e\n"
  })
}

test "a log with a wrong line isn't played at all" with scenarios {
  with_chip(small_chip, () => {
    before = chip_bytes()
    write_file("log", "0+1\n#\n3+1\n")
    expect run_command("play chip log") == failure(2, "line 3: there's no page 3: the last is 2")
    expect run_command("play chip other") == failure(1, "\"other\": no such file or folder")
    expect chip_bytes() == before
  })
}

const stray_cr = "a CR isn't followed by LF, and lines have to end in LF or CRLF"

test "a log whose lines end in a bare CR is refused" with scenarios {
  (text, line) = each(("# day log\r0+1\r0+1\r", 1), ("3+1\n# day log\r3+1\r3+1\r", 2))
  command = each("play chip log", "forecast chip --passes 1 --log log") + each("", " --mark 4")
  with_chip(wide_chip, () => {
    before = chip_bytes()
    write_file("log", text)
    expect run_command(command) == failure(2, "line {line}: {stray_cr}")
    expect chip_bytes() == before
  })
}

// Each of these commits writes three slots, which is 129 bytes.
test "play's cut counts the whole run's bytes" with scenarios {
  (bytes, line, count) = each((0, 1, 0), (128, 1, 1), (129, 3, 1), (171, 3, 1), (172, 3, 2))
  with_chip(small_chip, () => {
    write_file("log", "0+1\n\n0+1\n")
    expect run_command("play chip log --cut-after {bytes}")
      == failure(3, "line {line}: the power was cut")
    expect printed("read chip 0") == "0={count.hex(16)}\n"
  })
}

test "damage, overflow or wear stops play at its line, and earlier commits stay" with scenarios {
  with_chip(small_chip, () => {
    damage_slot(2)
    write_file("log", "0+1\n1+1 2+1\n0+1\n")
    expect run_command("play chip log") == failure(5, "line 2: page 2 is damaged")
    write_file("log", "0+1\n1+1 0+18446744073709551614\n0+1\n")
    expect run_command("play chip log")
      == failure(2, "line 2: the count in page 0 can't go that high")
    expect printed("read chip 0 1") == "0=0000000000000002\n1=0000000000000000\n"

    expect_warning("format frail --page-size 8 --gap-every 16 --endurance 1", ": try --gap-every 1")
    write_file("log", "5+1\n5+1\n6+1\n")
    expect run_command("play frail log")
      == failure(4, "line 2: slot 5 is worn out, so the commit wasn't made")
    expect printed("read frail 5 6") == "5=0000000000000001\n6=0000000000000000\n"
  })
}

test "with nothing to play, play does what recover does" with scenarios {
  with_chip(small_chip, () => {
    write_file("log", "# nothing yet\n")
    expect run_command("write chip 0=aa 1=bb --cut-after 86").exit_code == 3
    write_file("twin", chip_bytes())
    expect run_command("play chip log --cut-after 50") == run_command("recover twin --cut-after 50")
    expect printed("play chip log") == "played 0 commits, skipped 0\n"
    _ = printed("recover twin")
    expect read_file_bytes("twin") == chip_bytes()

    expect_warning("format frail --pages 2 --page-size 1 --journal 8 --endurance 1")
    expect run_command("write frail 1=03 --cut-after 40").exit_code == 3
    expect run_command("play frail log")
      == failure(4, "slot 1 is worn out, so what the cut left can't be finished")
  })
}

test "a marked log is played on after a cut, once it has grown" with scenarios {
  with_chip(wide_chip, () => {
    first = "3=0000000000000007c0ffee\n"
    write_file("bad.log", "0+1 1+1\n\n# three pages and the mark are too many\n0+1 1+1 2+1\n")
    write_file("day.log", "# Monday\n{first}0+1 1+1\n\n0+1\t2+1\r\n0+300 3+300\n")
    write_file("grown.log", "{first}0+1   1+1\n0+1 2+1\n0+300 3+300\n# Tuesday\n0+1 1+1\n0+1 2+")
    write_file("other.log", "{first}0+1 2+1\n0+1 2+1\n0+300 3+300\n0+1 1+1\n0+1 1+1\n")

    expect run_command("play chip bad.log --mark 4")
      == failure(2, "line 4: too many pages for one commit, which holds 3 with the mark")
    expect run_command("play chip day.log --mark 4 --cut-after 762")
      == failure(3, "line 5: the power was cut")
    expect run_command("play chip grown.log --mark 4")
      == CommandResult { stdout: "played 2 commits, skipped 3\n", stderr: unfinished_line }
    expect run_command("play chip other.log --mark 4")
      == failure(2, "page 4 isn't the mark of the commits that this log begins with")
    expect printed("write chip 1+255 2=ab") == ""
    expect printed("read chip 0 1 2 3")
      == "0=000000000000012f00000000\n1=000000000000010100000000\n"
        + "2=ab0000000000000000000000\n3=0000000000000133c0ffee00\n"
    expect printed("forecast chip --log day.log --mark 4")
      == "slot 0 wears out after 2,450 more commits\nthat is 612 whole passes of the log\n"
        + "wear: least 988, mean 993, most 1,000, of 1,000 tolerated\n"
  })
}

// Each value is a byte and its CRC-32C.
test "a mark tells its log from another when their records carry checksums" with scenarios {
  with_chip("", () => {
    write_file("monday", "0=0152d016a0\n1=02a62346b3\n")
    write_file("tuesday", "0=03a5a02d41\n1=044ec4e795\n")
    expect printed("play chip monday --mark 31") == "played 2 commits, skipped 0\n"
    expect run_command("play chip tuesday --mark 31")
      == failure(2, "page 31 isn't the mark of the commits that this log begins with")
  })
}

test "a log is played on from an older build's mark, which then loses its weakness" with scenarios {
  with_chip("", () => {
    _ = printed("write chip 30=000000000000000210283bef")
    write_file("grown", "0=0152d016a0\n1=02a62346b3\n# one more\r\n2+1\r\n")
    write_file("other", "0=03a5a02d41\n1=044ec4e795\n2+1\n")
    expect printed("play chip grown --mark 30") == "played 1 commit, skipped 2\n"
    expect run_command("play chip other --mark 30").exit_code == 2
  })
}

test "a half-written line is played once it's finished" with scenarios {
  with_chip(wide_chip, () => {
    write_file("log", "0+1\n0+2")
    expect run_command("play chip log --mark 4")
      == CommandResult { stdout: "played 1 commit, skipped 0\n", stderr: unfinished_line }
    write_file("log", "0+1\n0+25\r")
    expect run_command("play chip log --mark 4")
      == CommandResult { stdout: "played 0 commits, skipped 1\n", stderr: unfinished_line }
    write_file("log", "0+1\n0+25\r\n")
    expect printed("play chip log --mark 4") == "played 1 commit, skipped 1\n"
    expect printed("read chip 0") == "0=000000000000001a00000000\n"
  })
}

test "the mark is written as its commit's last page" with scenarios {
  with_chip(wide_chip, () => {
    write_file("twin", chip_bytes())
    write_file("log", "3+1 2=ab\n")
    _ = printed("play chip log --mark 0")
    _ = printed("write twin 3+1 2=ab {printed("read chip 0").trim()}")
    expect read_file_bytes("twin") == chip_bytes()
  })
}

// The cut leaves a commit to finish, and even that isn't written.
test "a mark that can't be used is refused, and nothing is written" with scenarios {
  with_chip(wide_chip, () => {
    expect run_command("write chip 3=01 --cut-after 47").exit_code == 3
    damage_slot(2)
    before = chip_bytes()
    write_file("log", "0+1\n1=\n")

    expect run_command("play chip log --mark 1")
      == failure(2, "line 2: page 1 is the mark, so the log can't change it")
    expect run_command("play chip log --mark 2") == failure(5, "page 2 is damaged")
    expect run_command("play chip log --mark 3")
      == failure(2, "page 3 isn't the mark of the commits that this log begins with")
    expect run_command("play chip log --mark 5") == failure(2, "there's no page 5: the last is 4")
    expect chip_bytes() == before

    _ = printed("format narrow --page-size 11")
    expect run_command("play narrow log --mark 4")
      == failure(2, "the pages are too small for a mark, which takes 12 bytes")
  })
}

test "with --if-changed, play leaves the file that a write of each line would" with scenarios {
  with_chip(wide_chip, () => {
    write_file("twin", chip_bytes())
    lines: List<Text> = ["0= 1+0", "0=01 1=05 2+0", "0=01 1=05", "2+1 1=0500 0=02", "0=01", "0=01"]
    write_file("log", lines.join("\n"))
    expect printed("play chip log --if-changed") == "played 6 commits, skipped 0\n"
    for changes in lines { _ = printed("write twin {changes} --if-changed") }
    expect read_file_bytes("twin") == chip_bytes()
    expect printed("report chip").contains("after 5 writes")

    write_file("log", "0=01\n0=01 1=05 3= 4=\n")
    expect run_command("play chip log --if-changed")
      == failure(2, "line 2: too many pages for one commit, which holds 3")
  })
}

test "a line with nothing left is marked by the next commit" with scenarios {
  with_chip(wide_chip, () => {
    write_file("twin", chip_bytes())
    write_file("log", "0= 1+0\n".repeat(50) + "0= 1+1\n")
    expect printed("play chip log --mark 4 --if-changed") == "played 51 commits, skipped 0\n"
    _ = printed("write twin 1+1 {printed("read chip 4").trim()}")
    expect printed("play chip log --mark 4") == "played 0 commits, skipped 51\n"
    expect read_file_bytes("twin") == chip_bytes()
  })
}

test "a log's last lines aren't played again for having had nothing left" with scenarios {
  with_chip(wide_chip, () => {
    write_file("log", "0=01\n0=01\n0=01\n")
    expect printed("play chip log --mark 4 --if-changed") == "played 3 commits, skipped 0\n"
    expect printed("report chip").contains("after 3 writes")

    _ = printed("write chip 0=02")
    before = chip_bytes()
    expect printed("play chip log --mark 4 --if-changed") == "played 0 commits, skipped 3\n"
    expect chip_bytes() == before
  })
}

test "a line with nothing left finishes what a cut left undone" with scenarios {
  with_chip(small_chip, () => {
    expect run_command("write chip 0=aa 1=bb --cut-after 86").exit_code == 3
    write_file("twin", chip_bytes())
    write_file("log", "0=aa 1=bb\n")
    expect printed("play chip log --if-changed") == "played 1 commit, skipped 0\n"
    _ = printed("recover twin")
    expect read_file_bytes("twin") == chip_bytes()
  })
}

test "wear only stops a line with nothing left if it names an unfinished commit" with scenarios {
  on_new_machine(() => {
    cut_frail_chip(110)
    write_file("log", "2=\n")
    expect printed("play chip log --if-changed") == "played 1 commit, skipped 0\n"
    write_file("log", "2=\n0=aa\n")
    expect run_command("play chip log --if-changed")
      == failure(4, "line 2: slot 1 is worn out, so the commit wasn't made")
  })
}

test "write, play and forecast agree on which request with nothing left wear stops" with scenarios {
  on_new_machine(() => {
    cut_frail_chip(110)  // Page 0 is in its own slot, and page 1's is torn.
    write_file("log", "2=\n0=aa\n")
    expect run_command("write chip 0=aa --if-changed")
      == failure(4, "slot 1 is worn out, so what the cut left can't be finished")
    expect run_command("play chip log --if-changed")
      == failure(4, "line 2: slot 1 is worn out, so the commit wasn't made")
    expect printed("forecast chip --log log --if-changed --passes 5")
      == "slot 1 wears out after 1 more commit\nthat is 0 whole passes of the log\n"
        + "wear: least 0, mean 0, most 1, of 1 tolerated\n"
  })
}

test "a run that damage or an overflow stops marks the lines that had nothing left" with scenarios {
  (last, exit_code) = each(("2+0", 5), ("1+18446744073709551615", 2))
  with_chip(wide_chip, () => {
    damage_slot(2)
    write_file("log", "0=01 1+1\n0=01\n{last}\n")
    outcome = run_command("play chip log --mark 4 --if-changed")
    expect outcome.exit_code == exit_code and outcome.stderr.starts_with("gapring: line 3: ")

    before = chip_bytes()
    expect run_command("play chip log --mark 4 --if-changed") == outcome
    expect chip_bytes() == before

    _ = printed("write chip 0=02 1= 2=")
    expect printed("play chip log --mark 4 --if-changed") == "played 1 commit, skipped 2\n"
    expect printed("read chip 0") == "0=020000000000000000000000\n"
  })
}

// Each slot takes one write, so the first command wears out page 0's, and a play the mark's too.
test "a run that wear stops marks those lines too, if the chip can take that" with scenarios {
  (first, count) = each(("write chip 0=02", 2), ("play chip first --mark 4", 1))
  on_new_machine(() => {
    expect_warning("format chip --page-size 12 --gap-every 16 --endurance 1", ": try --gap-every 1")
    write_file("first", "0=02\n")
    write_file("log", "0=02\n0=02\n0=03\n")
    _ = printed(first)
    expect run_command("play chip log --mark 4 --if-changed")
      == failure(4, "line 3: slot 0 is worn out, so the commit wasn't made")
    expect printed("read chip 4").starts_with("4={count.hex(16)}")
  })
}
