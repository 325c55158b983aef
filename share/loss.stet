// What changing a shore would undo of its players' work.
import ./board { Board }
import ./design { Design }
import ./diary { Entry }

// Each takes in the one before it, since the rocks never go back without the diary being emptied.
pub type Loss = no_loss | diary | rocks_and_diary

pub fn of_change(board: Board, entries: [Entry], planned: Design) -> Loss {
  if board.survives(planned) { return :no_loss }
  if not board.rocks.is_empty() { return :rocks_and_diary }
  if entries.is_empty() { :no_loss } else { :diary }
}

pub table Loss.is_within(self, agreed: Loss) -> Bool {
  :no_loss | _                => true
  :diary   | :diary           => true
  _        | :rocks_and_diary => true
  _        | _                => false
}
