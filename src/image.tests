import codec
import system { FakeDisk }
import ./chip { PowerCut }
import ./helpers { RandomCommit, Shape, applied, commit, contents, new_store, page, restarted }

with Fs, Disk, FileInfo, FileControl = FakeDisk.new()

const small = Layout { pages: 3, page_size: 2, journal: 8, gap_every: 2 }

test "the file holds just what a chip in memory would, even after a cut" {
  create("chip", small, 1000)
  var expected = new_store(small, 1000), image = Image.open("chip")
  for step in 0..40 {
    pages = [page(step % 3, [u8(step)])]
    image.commit(pages)
    commit(edit expected, pages)
  }

  bytes = each(0, 1, 36, 37, 38, 100, 150)
  pages = [page(0, [1]), page(1, [2])]
  image.cut_power_after(bytes)
  expected.cut_power_after(bytes)
  expect image.commit(pages) fails PowerCut {}
  expect commit(edit expected, pages) fails PowerCut {}

  _ = take image
  expect snapshot("chip") == restarted(expected)
}

// The label and cells of a chip that an older build wrote, and whose power was cut in page 1's
// own slot.
const sample: List<Text> = [
  "47415052494e47310000000200000001000000040000000100000032e820972c",
  "00000002040100000000000000050000050000000000000000000000000000000000004967a7c704",
  "0000000303010000000000000004000104000000000000000000000000000000000000ecca781903",
  "0000000605010000000000000004000104000000000000000000000000000000000000ecca781904",
  "000000030302000000020000000000000004000000000000000400015595b76600000553e00d9c03",
  "0000000204030000000100000000000000050000000000000005000000000000000000a16b179904",
  "000000030302000000010000000000000005000000000000000500015567dce50001066861badb03",
  "000000030303000000020000000000000004000000000000000400000000000000000053ac27be03",
]

test "a file from an older build is read and recovered" {
  io.save("chip", codec.from_hex(sample.join("")) else panic("the sample is hex"))
  found = snapshot("chip")
  expect found.layout() == Layout { pages: 2, page_size: 1, journal: 4, gap_every: 1 }
  expect found.chip.endurance == 50
  expect found.chip.slots.map(slot => slot.wear) == [3, 2, 4, 2, 3, 2, 2]
  expect contents(found) == [[5], [6]] and found.counters.moves == 5

  var image = Image.open("chip")
  image.commit([])
  expect contents(image.engine) == [[5], [6]] and image.engine.counters.moves == 6
}

// An older build's file, cut once page 0 of a commit of two had reached its own slot.
const half_home: List<Text> = [
  "47415052494e473100000002000000010000000800000004000001f4ade8bd8c",
  "00000001020100000000000000020000aa000000000000000000000000000000000000d3b4a10d02",
  "00000000010100000000000000000001000000000000000000000000000000000000005903e6fb01",
  "0000000102020000000a000000000000000000000000000000000002a3b2a0dc0000aa716431c702",
  "0000000102020000000a000000000000000000000000000000000002a3b2a0dc0001bb02cf207402",
  "0000000001030000000a0000000000000000000000000000000000000000000000000004c67d7e01".repeat(6),
  "000000000100000000000000000000000000000000000000000000000000000000000000043eb501",
]

// If page 0's entry is damaged, only the commit hash shows that the other one belongs with that
// page.
test "an older build's unfinished commit is kept through damage and another cut" {
  var bytes = codec.from_hex(half_home.join("")) else panic("the sample is hex")
  if each(false, true) { bytes[label_size + 2 * 40 + 16] ^= 1 }
  io.save("chip", bytes)

  var image = Image.open("chip")
  image.cut_power_after(each(0..72))
  expect image.commit([page(0, [1])]) fails PowerCut {}
  _ = take image
  expect contents(snapshot("chip")) == [[0xaa], [0xbb]]
}

test "a file that's damaged is refused" {
  create("chip", small, 1000)
  whole = io.read("chip")

  io.save("chip", whole[..10])
  expect snapshot("chip") fails BadImage.not_a_chip

  io.save("chip", whole[..whole.size - 1])
  expect snapshot("chip") fails BadImage.wrong_size

  var damaged = copy whole
  damaged[label_size] = 0xff
  io.save("chip", damaged)
  expect snapshot("chip") fails BadImage.bad_wear

  damaged[each(0..label_size)] ^= 1
  io.save("chip", damaged)
  expect snapshot("chip") fails BadImage.not_a_chip
}

// A sync that fails leaves its bytes readable, but no later sync saves them. The disk works in
// blocks of 4,096 bytes, so these slots are too long for one's write to save another.
test "a commit isn't built on pages that a failed sync lost" {
  create("chip", Layout { pages: 3, page_size: 4096, journal: 8, gap_every: 1 }, 1000)
  var first = Image.open("chip")
  Fs.syncs_before_failure = 1
  expect first.commit([page(0, [1]), page(1, [1])]) fails io.Error { .. }
  _ = take first

  Fs.syncs_before_failure = none
  var second = Image.open("chip")
  second.commit([page(2, [2])])
  _ = take second

  Disk.restart(0)
  expect contents(snapshot("chip")).map(bytes => bytes[0]) == [1, 1, 2]
}

// One run of the command. If `good_syncs` is given, the disk fails after that many.
data Run { drawn: RandomCommit?, good_syncs: u8?, loses_power: Bool }

fn first_bytes(engine: Store) -> List<List<u8>> { contents(engine).map(bytes => copy bytes[..2]) }

// Returns all that the pages may be once this run has ended, whatever the disk does next.
fn carry_out(run: Run, possible: List<List<List<u8>>>) -> List<List<List<u8>>> {
  Fs.syncs_before_failure = run.good_syncs.map(count => Int(count) % 8)
  var image = Image.open("chip") catch io.Error(_) { return possible }
  before = first_bytes(image.engine)
  expect possible.has(before)

  pages = run.drawn?.pages(image.engine.layout()) else []
  after = applied(before, pages)
  image.commit(pages) catch io.Error(_) { return [before, after] }
  [after]
}

test "pages match a plain list through any run of failed syncs and power losses" (
  shape: Shape,
  runs: List<Run>,
) {
  set_time_limit(120s)
  create("chip", Layout { ..shape.layout(), page_size: 4096 }, 1000)
  var possible: List<List<List<u8>>> = [first_bytes(snapshot("chip"))]
  for at, run in runs.first_items(20) {
    possible = carry_out(run, possible)
    if run.loses_power { Disk.restart(at) }
  }

  Fs.syncs_before_failure = none
  Disk.restart(0)
  expect possible.has(first_bytes(snapshot("chip")))
}
