// A shore's latest moves, and what each did to everyone's creatures.
import ./board { Board, Move }
import ./habitat

pub const max_entries = 20

// `gains` has the homes that each stretch won by the move, or lost if it's negative.
pub data Entry { key id: Text, at: Moment, player: Text, move: Move, gains: List<Int> }

pub fn gains(before: Board, after: Board) -> List<Int> {
  require before.design.stretch_count == after.design.stretch_count
  claim result.size == after.design.stretch_count
  claim every stretch in 0..result.size {
    result[stretch] == habitat.homes_in(after, stretch) - habitat.homes_in(before, stretch)
  } by {
    habitat.stretch_counts_its_own_homes(before, stretch)
    habitat.stretch_counts_its_own_homes(after, stretch)
  }

  had = habitat.homes_by_stretch(habitat.survey(before), before.design)
  has = habitat.homes_by_stretch(habitat.survey(after), after.design)
  List.filled_by(has.size, stretch => has[stretch] - had[stretch])
}

// The newest entry comes first.
pub fn add(edit entries: List<Entry>, take entry: Entry) {
  claim entries.size > 0 and identical(entries[0], entry)
  claim identical(entries[1..], (old entries)[..min((old entries).size, 19)])

  entries.insert(0, entry)
  entries.truncate(max_entries)
}
