// Generated logs, and a plain model of the pages that they leave.

// The chip that the model is of. Each test picks its pace.
pub const model_chip = "--pages 4 --page-size 12 --journal 12"

pub type Pace = Int where 1 <= it <= 4

// A generated line, which changes one or two of pages 0 to 2. Page 3 is left for the mark.
pub data Line { first: u8, has_two: Bool, is_addition: Bool, value: u8 }

pub fn Line.pages(self) -> List<Int> {
  List.filled_by(if @has_two { 2 } else { 1 }, index => (Int(@first) + index) % 3)
}

pub fn Line.text(self) -> Text {
  action = if @is_addition { "+{@value}" } else { "={Int(@value).hex(16)}{Int(@value).hex(2)}" }
  @pages().map(page => "{page}{action}").join(" ") + "\n"
}

pub fn log_of(lines: [Line]) -> Text { lines.map(line => line.text()).join("") }

// What `read chip 0 1 2` prints once each of these lines has been committed.
pub fn model(lines: [Line]) -> Text {
  var counts = [0, 0, 0], ninth_bytes = [0, 0, 0]
  for line in lines {
    for page in line.pages() {
      counts[page] = Int(line.value) + if line.is_addition { counts[page] } else { 0 }
      if not line.is_addition { ninth_bytes[page] = line.value }
    }
  }

  List
    .filled_by(3, page => "{page}={counts[page].hex(16)}{ninth_bytes[page].hex(2)}000000\n")
    .join("")
}

// With only two values, about half of the changes alter nothing.
pub fn quiet(lines: [Line]) -> List<Line> {
  lines.map(line => Line { ..line, value: line.value % 2 })
}
