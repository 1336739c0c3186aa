// A chip kept in a file. Numbers are big-endian.
//
//     label  "GAPRING1", then 4 bytes each: pages, page size, journal, gap every, endurance, CRC-32
//     cells  for each slot, its wear (4) and its bytes
//
// The label is written once. A cell is written when its slot is, and again if it's among the latest
// when the chip is next opened for commits. So the file's writes wander as the chip's do.
import crc
import io
import ./change { Change }
import ./chip { Chip, Endurance, Slot }
import ./factory
import ./layout { Interval, JournalSize, Layout, PageCount, PageSize }
import ./player { Player }
import ./record { Page }
import ./store { Store }

const magic = "GAPRING1"
const label_size = 32
const wear_size = 4

pub table BadImage | message: LogLine {
  not_a_chip       | "the file isn't a chip, or its label is damaged"
  wrong_size       | "the file isn't the size that its label says"
  bad_wear         | "the file has a wear count that's damaged"
}

BadImage is Shown {
  fn text(self) -> LogLine { @message }
}

// Fails if the file exists.
pub fn create(path: Path, layout: Layout, endurance: Endurance) {
  var bytes = encode_label(layout, endurance)
  for slot in factory.format(layout, endurance).slots { bytes.extend(encode_cell(slot)) }
  io.save_new(path, bytes)
}

// What a file holds. If it has bad wear, each slot whose count is damaged is taken to be worn out,
// which isn't to be reported or acted on.
pub data Loaded { layout: Layout, chip: Chip, has_bad_wear: Bool }

// Damage to a whole cell can take both a journal entry and its wear count. The lost commit is the
// worse news, so the chip is mounted first, and that's the failure that the user hears of.
fn Loaded.intact(take self) -> Store {
  engine = Store.mount(@layout, take @chip)
  if @has_bad_wear { fail BadImage.bad_wear }
  engine
}

// A copy of the chip in memory. Nothing that's done to it reaches the file.
pub fn snapshot(path: Path) -> Store { unmounted_snapshot(path).intact() }

// The same, even if the journal or a wear count is damaged.
pub fn unmounted_snapshot(path: Path) -> Loaded {
  file = io.open(path)
  file.lock(shared: true)
  load(file)
}

// A chip that's open for commits. Other runs wait until it's dropped.
pub type Image { file: io.File, pub readonly engine: Store }

pub fn Image.open(path: Path) -> Image {
  file = io.open_to_write(path, create: false)
  file.lock()
  engine = load(file).intact()

  // If an earlier sync failed, the system still shows the cells that it lost, and only writing them
  // again will save them. A run stops at its first error, so they can only be the latest.
  save(file, engine.chip, engine.latest_slots())
  Image { file, engine }
}

pub fn Image.cut_power_after(edit self, bytes: Size?) { @engine.cut_power_after(bytes) }

pub fn Image.commit(edit self, pages: [Page]) {
  @engine.commit(pages, (chip, slots) => save(@file, chip, slots))
}

pub fn Image.commit_remaining(edit self, changes: [Change], pages: [Page]) {
  change.commit_remaining(changes, pages, edit @engine, (chip, slots) => save(@file, chip, slots))
}

pub fn Image.play(edit self, edit player: Player, at: Size) {
  player.play(at, edit @engine, (chip, slots) => save(@file, chip, slots))
}

fn save(file: io.File, chip: Chip, slots: [Size]) {
  claim if succeeds {
    io.File.sync returned _ and io.File.write_at.calls.size == slots.size
  }

  claim before io.File.write_at(_, _, _) { not io.File.sync called }

  for slot in slots {
    cell = encode_cell(chip.slots[slot])
    file.write_at(label_size + slot * cell.size, cell)
  }

  file.sync()
}

fn load(file: io.File) -> Loaded {
  // A run that was killed may have left writes that the disk could still lose. Nothing may be shown
  // from those, or built on them.
  claim if succeeds { io.File.sync returned _ }

  label = file.read_exact(0, label_size) else fail BadImage.not_a_chip
  (layout, endurance) = decode_label(label) else fail BadImage.not_a_chip
  cell_size = wear_size + record.slot_size(layout)
  cells_size = layout.slot_count() * cell_size
  if file.size() != label_size + cells_size { fail BadImage.wrong_size }

  file.sync()
  cells = file.read_exact(label_size, cells_size) else fail BadImage.wrong_size
  var slots = cells.chunks(cell_size).map(decode_cell)
  has_bad_wear = slots.any(slot => slot.wear > endurance)
  for edit slot in slots { slot.wear = min(slot.wear, endurance) }
  Loaded { layout, chip: Chip.new(endurance, slots), has_bad_wear }
}

fn encode_label(layout: Layout, endurance: Endurance) -> List<u8> {
  claim decode_label(result) == (layout, endurance)

  var label = copy magic.bytes
  label.put_be32(u32(layout.pages))
  label.put_be32(u32(layout.page_size))
  label.put_be32(u32(layout.journal))
  label.put_be32(u32(layout.gap_every))
  label.put_be32(u32(endurance))
  label.put_be32(crc.crc32(0, label))
  label
}

fn decode_label(label: [u8]) -> (Layout, Endurance)? {
  require label.size == label_size

  if not label.starts_with(magic) or label.load_be32(28) != crc.crc32(0, label[..28]) {
    return none
  }

  layout = Layout {
    pages: try PageCount.of(label.load_be32(8)),
    page_size: try PageSize.of(label.load_be32(12)),
    journal: try JournalSize.of(label.load_be32(16)),
    gap_every: try Interval.of(label.load_be32(20)),
  }

  (layout, try Endurance.of(label.load_be32(24)))
}

fn encode_cell(slot: Slot) -> List<u8> {
  claim decode_cell(result) == slot

  concat([to_gray(u32(slot.wear)).be_bytes(), slot.bytes])
}

fn decode_cell(cell: [u8]) -> Slot {
  require cell.size >= wear_size
  claim never panics

  Slot { bytes: cell[wear_size..], wear: from_gray(cell.load_be32(0)) }
}

// Wear is kept in Gray code, where adding one changes a single bit. So if the disk tears the write,
// it leaves the old count or the new one, and never a mix of their digits.
fn to_gray(count: u32) -> u32 { count ^ (count >> 1) }

fn from_gray(code: u32) -> u32 {
  claim to_gray(result) == code by bits

  var count = code ^ (code >> 16)
  count ^= count >> 8
  count ^= count >> 4
  count ^= count >> 2
  count ^ (count >> 1)
}

// `kept` has the bits that reached the disk.
pub proof fn a_torn_count_is_old_or_new(count: u32, kept: u32) {
  require count < 0xffff_ffff

  claim from_gray((to_gray(count + 1) & kept) | (to_gray(count) & ~kept)) - count is 0 | 1 by bits
}
