// A shore as its keeper types it, with the heights and the tides as rows of numbers.
import ./design {
  Creature, CreatureId, Creatures, Design, Ground, Need, ShoreName, StretchCount, Supply, Tides,
  Weather, Wish, WishedHomes, dry_hours_needed, max_stretches,
}
import ./water { Height }

pub type GroundText = Text
  where read_ground(it) is not none, "Enter from 8 to 48 heights, each a whole number from 0 to 12."

pub type TidesText = Text
  where read_tides(it) is not none, "Enter 24 tide levels, each a whole number from 0 to 12."

// A stretch's place in the form. It has no wish unless the stretch and the creature both exist.
pub data WishRow { key stretch: Int, creature_id: CreatureId? = none, homes: WishedHomes = 1 }

pub data Plan {
  name: ShoreName,
  ground: GroundText,
  tides: TidesText,
  weather: Weather,
  creatures: List<Creature>,
  stretch_count: StretchCount,
  rocks_each: Supply,
  needs: List<Need> = [],      // The form has one for every creature.
  wishes: List<WishRow> = [],  // It has one for every stretch that there could be.
}

pub fn Plan.new(name: ShoreName, design: Design) -> Plan {
  ids = design.creature_ids()
  Plan {
    name,
    ground: GroundText.of(write_levels(design.ground)) else panic("levels read back as written"),
    tides: TidesText.of(write_levels(design.tides)) else panic("levels read back as written"),
    weather: design.weather,
    creatures: List.filled_by(ids.size, row => Creature { ..design.creatures[row], id: ids[row] }),
    stretch_count: design.stretch_count,
    rocks_each: design.rocks_each,
    needs: List.filled_by(ids.size, row => Need {
      creature_id: ids[row],
      dry_hours: design.need_of(design.creatures[row]),
    }),
    wishes: List.filled_by(max_stretches, stretch => {
      (creature, homes) = design.wish_of(stretch) else return WishRow { stretch }
      row = design.creatures.find(creature) else panic("it's one of the shore's creatures")
      WishRow { stretch, creature_id: ids[row], homes }
    }),
  }
}

// Returns none if the plan has no creatures, or too many.
pub fn Plan.design(self) -> Design? {
  Design {
    ground: try read_ground(@ground),
    tides: try read_tides(@tides),
    weather: @weather,
    creatures: try Creatures.of(@creatures),
    stretch_count: @stretch_count,
    rocks_each: @rocks_each,
    needs: @creatures
      .map(it => Need { creature_id: it.id, dry_hours: dry_hours_needed(@needs, it) })
      .filter(need => need.dry_hours > 0),
    wishes: List.filled_by(@stretch_count, stretch => @wish_of(stretch)).filter_map(wish => wish),
  }
}

fn Plan.wish_of(self, stretch: Int) -> Wish? {
  row = try @wishes.first_where(it => it.stretch == stretch)
  creature = try @creatures.first_where(it => it.id == row.creature_id)
  Wish { stretch, creature_id: creature.id, homes: row.homes }
}

pub fn read_ground(text: Str) -> Ground? { Ground.of(try read_levels(text)) }

pub fn read_tides(text: Str) -> Tides? { Tides.of(try read_levels(text)) }

// Commas, tabs and new lines count as spaces, so a row can be pasted from a spreadsheet.
fn read_levels(text: Str) -> List<Height>? {
  var levels = List<Height>()
  for word in text.replace(",", " ").words() { levels.push(try Height.of(try word.to_int())) }

  levels
}

pub fn write_levels(levels: [Height]) -> Text { levels.map(level => "{level}").join(" ") }
