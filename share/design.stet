// What a keeper decides about a shore. A form shows the message that follows each `where`.
import ./water { Height, SinkRate, hours_in_day }

pub const max_level = 12
pub const min_spots = 8
pub const max_spots = 48
pub const max_creatures = 10
pub const max_stretches = 8
pub const max_shore_name = 40  // characters

pub type ShoreName = Text
  where not it.is_blank() and it.char_count() <= max_shore_name,
    "Enter a name of up to 40 characters."

pub type Ground = List<Height>
  where min_spots <= it.size <= max_spots and it.all(height => height <= max_level)

pub type Tides = List<Height> where it.size == hours_in_day and it.all(tide => tide <= max_level)

pub table Weather | label: Str  | effect: Str                  | sink_rate: SinkRate {
  misty           | "Misty"     | "pools keep all their water" | 0
  mild            | "Mild"      | "pools sink ¼ rock an hour"  | 1
  sunny           | "Sunny"     | "pools sink ½ rock an hour"  | 2
  scorching       | "Scorching" | "pools sink 1 rock an hour"  | 4
}

// The pictures that a keeper can give a creature.
pub type Look = fish | urchin | anemone | starfish | crab | seaweed | mussel | limpet | snail

pub type CreatureName = Text
  where not it.is_blank() and it.char_count() <= 24, "Enter a name of up to 24 characters."

pub type DryHours = Int where 0 <= it < hours_in_day, "Choose from 0 to 23 hours."
pub type HomeCount = Int where 1 <= it <= max_spots, "Choose from 1 to 48 homes."

// A keeper's form tells its rows apart by this, so it stays with a creature through every change.
pub type CreatureId = Int where 0 <= it < (1 << 50)

// Browsers keep half-made shores by this type's name and fields, and can't put one back if those
// change. That's why a creature's need for air is a record of its own.
pub data Creature {
  key id: CreatureId = 0,
  name: CreatureName,
  look: Look,
  dry_hours: DryHours,  // the longest dry spell that it can bear
  homes_wanted: HomeCount,
}

// A creature finds a spot too wet unless it has a dry spell at least this long.
pub data Need { key creature_id: CreatureId, dry_hours: DryHours }

pub type Creatures = List<Creature> where 1 <= it.size <= max_creatures
pub type StretchCount = Int where 1 <= it <= max_stretches, "Choose from 1 to 8 stretches."
pub type Supply = Int where 1 <= it <= 20, "Choose from 1 to 20 rocks."

pub type WishedHomes = Int where it >= 1, "Wish for 1 home or more."

// Asks that a creature has at least this many homes within a stretch.
pub data Wish { stretch: Int, creature_id: CreatureId, homes: WishedHomes }

pub data Design {
  ground: Ground,
  tides: Tides,
  weather: Weather,
  creatures: Creatures,
  stretch_count: StretchCount,
  rocks_each: Supply,
  needs: List<Need> = [],  // A creature that isn't here needs no air.
  wishes: List<Wish> = [],
}

// An id for each creature, by which the form and the score tell them apart. The earliest shores
// have 0 for every id, so there each gets its row's number, which it keeps once the form is saved.
pub fn Design.creature_ids(self) -> List<CreatureId> {
  ids = @creatures.map(creature => creature.id)
  if Set.of(ids).size == ids.size { ids } else { List.filled_by(ids.size, row => CreatureId(row)) }
}

pub fn dry_hours_needed(needs: [Need], creature: Creature) -> DryHours {
  needs.first_where(need => need.creature_id == creature.id)?.dry_hours else 0
}

pub fn Design.need_of(self, creature: Creature) -> DryHours { dry_hours_needed(@needs, creature) }

// The creature that a stretch wishes for, and how many homes.
pub fn Design.wish_of(self, stretch: Int) -> (Creature, WishedHomes)? {
  wish = try @wishes.first_where(it => it.stretch == stretch)
  (try @creatures.first_where(it => it.id == wish.creature_id), wish.homes)
}

pub fn Design.stretches(self) -> List<Int> { List.filled_by(@stretch_count, stretch => stretch) }

pub fn Design.has_spot(self, spot: Int) -> Bool { 0 <= spot < @ground.size }

// The stretches share the shore as evenly as they can, and are numbered from the sea.
pub fn Design.stretch_of(self, spot: Int) -> Int? {
  claim (result is not none) == (0 <= spot < @ground.size)
  claim if result is some(stretch) { 0 <= stretch < @stretch_count }

  if @has_spot(spot) { spot * @stretch_count / @ground.size } else { none }
}

pub fn Design.spots(self) -> List<Int> { List.filled_by(@ground.size, spot => spot) }

pub fn Design.spots_in(self, stretch: Int) -> List<Int> {
  @spots().filter(spot => @stretch_of(spot) == stretch)
}
