// A shore's latest moves, and what each did to everyone's creatures and wishes.
import ./board { Board, Move }
import ./habitat
import ./wishes

pub const max_entries = 20

pub data Entry {
  key id: Text,
  at: Moment,
  player: Text,
  move: Move,
  gains: List<Int>,         // the homes that each stretch won by the move, or lost if it's negative
  granted: List<Int> = [],  // the stretches whose wishes it granted
  spoiled: List<Int> = [],
}

pub fn gains(before: Board, after: Board) -> List<Int> {
  require before.design.stretch_count == after.design.stretch_count
  claim result.size == after.design.stretch_count
  claim every stretch in 0..result.size {
    result[stretch] == habitat.homes_in(after, stretch) - habitat.homes_in(before, stretch)
  } by {
    habitat.stretch_counts_its_own_homes(before, stretch)
    habitat.stretch_counts_its_own_homes(after, stretch)
  }

  had = habitat.homes_by_stretch(habitat.survey(before), before.design)
  has = habitat.homes_by_stretch(habitat.survey(after), after.design)
  List.filled_by(has.size, stretch => has[stretch] - had[stretch])
}

// The stretches whose wishes a move granted, and those whose wishes it spoiled.
pub fn wish_changes(before: Board, after: Board) -> (List<Int>, List<Int>) {
  require before.design == after.design
  claim every stretch: Int {
    result.0.has(stretch)
        == (wishes.is_granted(after, stretch) and not wishes.is_granted(before, stretch))
      and result.1.has(stretch)
        == (wishes.is_granted(before, stretch) and not wishes.is_granted(after, stretch))
  } by {
    wishes.lists_just_the_granted(before, stretch)
    wishes.lists_just_the_granted(after, stretch)
  }

  if after.design.wishes.is_empty() { return ([], []) }
  had = wishes.granted(habitat.survey(before), before.design)
  has = wishes.granted(habitat.survey(after), after.design)
  (has.filter(stretch => not had.has(stretch)), had.filter(stretch => not has.has(stretch)))
}

// The newest entry comes first.
pub fn add(edit entries: List<Entry>, take entry: Entry) {
  claim entries.size > 0 and identical(entries[0], entry)
  claim identical(entries[1..], (old entries)[..min((old entries).size, 19)])

  entries.insert(0, entry)
  entries.truncate(max_entries)
}
