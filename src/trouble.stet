// What the user is told of each failure, and the exit code that goes with it.
import io
import ./change { BadChange }
import ./chip { PowerCut }
import ./image { BadImage }
import ./mark { BadMark }
import ./recovery { JournalLost }
import ./request { Refusal }
import ./station
import ./store { DamagedPage, WornOut }

pub table Trouble | exit_code: u8 {
  file            | 1
  request         | 2
  power_cut       | 3
  worn_out        | 4
  damaged         | 5
}

pub data Complaint { trouble: Trouble, message: Text }

// Turns each of the work's failures into a Complaint, which names the log's line if it's given.
pub fn explained<T>(
  work: fn() -> T fails Complaint | io.Error | BadChange | BadMark | Refusal | station.Problem | PowerCut | WornOut | BadImage | DamagedPage | JournalLost,
  line: Size? = none,
) -> T {
  work() catch failure {
    (trouble, message) = match failure {
      Complaint(e) => (e.trouble, e.message)
      io.Error(e) => (Trouble.file, "{e}")
      BadChange(e) => (Trouble.request, "{e}")
      BadMark(e) => (Trouble.request, "{e}")
      Refusal(e) => (Trouble.request, "{e}")
      station.Problem(e) => (Trouble.request, "{e}")
      PowerCut(_) => (Trouble.power_cut, "the power was cut")
      WornOut(e) => (Trouble.worn_out, "{e}")
      BadImage(e) => (Trouble.damaged, "{e}")
      DamagedPage(e) => (Trouble.damaged, "{e}")
      JournalLost(e) => (Trouble.damaged, "{e}")
    }

    place = if line is some(number) { "line {number}: " } else { "" }
    fail Complaint { trouble, message: place + message }
  }
}
