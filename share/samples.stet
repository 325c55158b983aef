// Ready-made shores, for a keeper to start from. The first is also the practice shore.
import ./design { Creature, Design, Need, ShoreName, Wish }

pub table Sample | title: ShoreName {
  cove           | "Limpet Cove"
  point          | "Starfish Point"
  reef           | "Long Reef"
  bay            | "Mussel Bay"
}

pub fn Sample.design(self) -> Design {
  match self {
    :cove => cove
    :point => point
    :reef => reef
    :bay => bay
  }
}

const cove = Design {
  ground: [0, 1, 2, 2, 2, 3, 3, 4, 5, 6, 5, 6, 6, 7, 8, 10],
  tides: [2, 1, 1, 2, 4, 7, 9, 10, 10, 8, 6, 4, 2, 1, 1, 2, 4, 6, 8, 9, 9, 8, 6, 4],
  weather: :mild,
  creatures: [
    Creature { id: 0, name: "Blenny", look: :fish, dry_hours: 0, homes_wanted: 5 },
    Creature { id: 1, name: "Anemone", look: :anemone, dry_hours: 3, homes_wanted: 9 },
    Creature { id: 2, name: "Shore crab", look: :crab, dry_hours: 6, homes_wanted: 12 },
    Creature { id: 3, name: "Limpet", look: :limpet, dry_hours: 9, homes_wanted: 13 },
  ],
  stretch_count: 2,
  rocks_each: 3,
}

const point = Design {
  ground: [0, 1, 1, 2, 3, 2, 2, 3, 4, 4, 3, 4, 4, 5, 5, 6, 5, 6, 6, 6, 7, 7, 8, 7, 8, 8, 9, 11],
  tides: [3, 1, 1, 2, 4, 6, 9, 11, 11, 10, 8, 5, 3, 1, 1, 2, 3, 5, 8, 10, 10, 9, 7, 5],
  weather: :mild,
  creatures: [
    Creature { id: 0, name: "Goby", look: :fish, dry_hours: 0, homes_wanted: 12 },
    Creature { id: 1, name: "Sea urchin", look: :urchin, dry_hours: 1, homes_wanted: 14 },
    Creature { id: 2, name: "Starfish", look: :starfish, dry_hours: 3, homes_wanted: 18 },
    Creature { id: 3, name: "Shore crab", look: :crab, dry_hours: 5, homes_wanted: 20 },
    Creature { id: 4, name: "Mussel", look: :mussel, dry_hours: 7, homes_wanted: 23 },
    Creature { id: 5, name: "Periwinkle", look: :snail, dry_hours: 9, homes_wanted: 24 },
  ],
  stretch_count: 4,
  rocks_each: 3,
}

const reef = Design {
  ground: [
    0, 1, 2, 1, 1, 2, 2, 3, 2, 3, 3, 3, 4, 4, 3, 4, 4, 5, 5, 6, 5, 6, 6, 6, 7, 7, 6, 7, 7, 8, 8, 9,
    9, 9, 10, 12,
  ],
  tides: [7, 4, 2, 1, 1, 2, 4, 7, 10, 12, 12, 11, 8, 5, 3, 2, 2, 3, 5, 7, 9, 11, 11, 9],
  weather: :sunny,
  creatures: [
    Creature { id: 0, name: "Blenny", look: :fish, dry_hours: 0, homes_wanted: 9 },
    Creature { id: 1, name: "Sea urchin", look: :urchin, dry_hours: 1, homes_wanted: 10 },
    Creature { id: 2, name: "Starfish", look: :starfish, dry_hours: 2, homes_wanted: 15 },
    Creature { id: 3, name: "Anemone", look: :anemone, dry_hours: 3, homes_wanted: 17 },
    Creature { id: 4, name: "Shore crab", look: :crab, dry_hours: 4, homes_wanted: 22 },
    Creature { id: 5, name: "Sea lettuce", look: :seaweed, dry_hours: 5, homes_wanted: 23 },
    Creature { id: 6, name: "Mussel", look: :mussel, dry_hours: 6, homes_wanted: 27 },
    Creature { id: 7, name: "Limpet", look: :limpet, dry_hours: 7, homes_wanted: 28 },
    Creature { id: 8, name: "Periwinkle", look: :snail, dry_hours: 9, homes_wanted: 32 },
  ],
  stretch_count: 6,
  rocks_each: 3,
}

const bay = Design {
  ground: [
    0, 0, 1, 2, 1, 1, 3, 1, 3, 2, 3, 5, 4, 3, 4, 4, 5, 5, 5, 6, 7, 5, 7, 8, 7, 8, 9, 9, 8, 10,
  ],
  tides: [2, 1, 1, 2, 4, 7, 9, 11, 11, 9, 6, 4, 2, 1, 1, 2, 4, 6, 8, 10, 10, 8, 6, 4],
  weather: :sunny,
  creatures: [
    Creature { id: 0, name: "Blenny", look: :fish, dry_hours: 0, homes_wanted: 5 },
    Creature { id: 1, name: "Anemone", look: :anemone, dry_hours: 2, homes_wanted: 10 },
    Creature { id: 2, name: "Shore crab", look: :crab, dry_hours: 4, homes_wanted: 10 },
    Creature { id: 3, name: "Mussel", look: :mussel, dry_hours: 6, homes_wanted: 9 },
    Creature { id: 4, name: "Limpet", look: :limpet, dry_hours: 8, homes_wanted: 9 },
    Creature { id: 5, name: "Periwinkle", look: :snail, dry_hours: 12, homes_wanted: 5 },
  ],
  stretch_count: 6,
  rocks_each: 3,
  needs: [
    Need { creature_id: 2, dry_hours: 2 },
    Need { creature_id: 3, dry_hours: 4 },
    Need { creature_id: 4, dry_hours: 6 },
    Need { creature_id: 5, dry_hours: 9 },
  ],
  wishes: [
    Wish { stretch: 0, creature_id: 2, homes: 4 },
    Wish { stretch: 1, creature_id: 0, homes: 3 },
    Wish { stretch: 2, creature_id: 1, homes: 3 },
    Wish { stretch: 3, creature_id: 3, homes: 5 },
    Wish { stretch: 4, creature_id: 4, homes: 4 },
    Wish { stretch: 5, creature_id: 5, homes: 4 },
  ],
}
