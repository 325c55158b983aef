// The side view of a shore at one hour.
import ../../share/board { Board }
import ../../share/design { Creature, Design, Look }
import ../../share/habitat { Habitat }
import ../../share/water { Height, Hour, in_quarters, quarters_per_rock }
import ../../share/words

const full_width = 1200.0
const full_height = 400.0
const rock_height = 22.0

// The picture has columns of equal width: two of open sea, one for each spot, and the cliff.
pub const sea_columns = 2

pub fn column_count(spot_count: Int) -> Int { sea_columns + spot_count + 1 }

fn left_of(spot: Int, column: F64) -> F64 { F64(sea_columns + spot) * column }

// A strip of ground shows below level 0.
fn top_of(level: F64) -> F64 { full_height - (level + 1.0) * rock_height }

fn water_top(quarters: Int) -> F64 { top_of(F64(quarters) / F64(quarters_per_rock)) }

// A spot has room for one creature.
fn drawn_on(home: Habitat, design: Design, only: Creature?) -> Creature? {
  if only is some(creature) {
    return if home.suits(design, creature) { creature } else { none }
  }

  if design.stretch_of(home.spot) is some(stretch)
      and design.wish_of(stretch) is some((wished, _))
      and home.suits(design, wished) {
    return wished
  }

  home.residents(design).first()
}

// Given `only`, this draws no other creature.
pub view ShorePicture(board: Board, hour: Hour, only: Creature? = none) {
  live design = board.design
  live column = full_width / F64(column_count(@design.ground.size))
  live habitats = habitat.survey(board)
  live surface = water.flood(board.heights(), @design.tides, @design.weather.sink_rate, hour)

  <svg
    class="picture"
    viewBox="0 0 {full_width} {full_height}"
    role="img"
    aria-label="The shore at {words.clock_time(hour)}"
  >
    <Sky hour={hour}/>
    <Water x={0.0} width={left_of(0, @column)} level={in_quarters(@design.tides[hour])}/>
    for spot, home in @habitats key spot {
      // A dry spot's water waits behind the ground, so that it has somewhere to rise from.
      level = if home.wet_by_hour[hour] {
        @surface[spot]
      } else {
        in_quarters(@design.ground[spot])
      }
      <Water x={left_of(spot, @column)} width={@column} level={level}/>
    }
    <Land ground={@design.ground} column={@column}/>
    for spot, home in @habitats key spot {
      x = left_of(spot, @column)
      for level in @design.ground[spot]..home.height {
        <Rock x={x} width={@column} level={level}/>
      }
      if drawn_on(home, @design, only) is some(creature) {
        <Resident
          look={creature.look}
          x={x}
          width={@column}
          floor={home.height}
          surface={@surface[spot]}
        />
      }
    }
  </svg>
}

table daylight(hour: Int) -> Literal {
  5..=6 or 18..=20 => "twilight"
  7..=17           => "day"
  else             => "night"
}

view Sky(hour: Hour) {
  // The sun crosses from 05:00 to 20:00, and the moon in the eight hours after that.
  live since_sunrise = F64((hour + 19) % 24) + 0.5
  live progress = if @since_sunrise < 16.0 {
    @since_sunrise / 16.0
  } else {
    @since_sunrise / 8.0 - 2.0
  }

  <g class={daylight(hour)}>
    <rect class="sky" width={full_width} height={full_height}/>
    <circle
      class="sun"
      cx={1100.0 * @progress + 20.0}
      cy={100.0 - 240.0 * @progress * (1.0 - @progress)}
      r="22"
    />
    <path class="cloud" d="M190 78h110M225 62h45M820 56h130M850 40h55"/>
  </g>
}

view Water(x: F64, width: F64, level: Int) {
  <g class="water" transform="translate(0 {water_top(level)})">
    <rect x={x} width={width + 0.5} height={full_height}/>
    <rect class="foam" x={x} width={width + 0.5} height="3"/>
  </g>
}

view Land(ground: [Height], column: F64) {
  live edge = outline(ground, column)

  <path class="ground" d={@edge}/>
  for layer in 1..=3 {
    <path class="stratum" d={@edge} transform="translate({layer * 9} {layer * 42})"/>
  }
  <path class="grass" d="M{left_of(ground.size, column) + 3.0} 20H{full_width}"/>
  for level in 0..=12 by 2 {
    <text class="ruler" x={full_width} y={top_of(F64(level))}>"{level} –"</text>
  }
}

// The ground's steps, from the sea bed to the top of the cliff.
fn outline(ground: [Height], column: F64) -> Text {
  var path: Text = "M-9 {full_height + 9.0}V{top_of(0.0)}"
  for spot, height in ground {
    path.add("H{left_of(spot, column).to_fixed(1)}V{top_of(F64(height))}")
  }

  "{path}H{left_of(ground.size, column).to_fixed(1)}V18H{full_width + 9.0}V{full_height + 9.0}z"
}

view Rock(x: F64, width: F64, level: Int) {
  <g class="rock" class.pale={level % 2 == 0} transform="translate({x} {top_of(F64(level + 1))})">
    <rect width={width} height={rock_height} rx="8"/>
    <path d="M8 6h{width / 3.0}"/>
  </g>
}

view Resident(look: Look, x: F64, width: F64, floor: Height, surface: Int) {
  live size = min(width * 0.9, 40.0)
  live depth = top_of(F64(floor)) - water_top(surface)
  live lift = if look is :fish { max(0.0, (@depth - @size) / 2.0) } else { 0.0 }

  <g
    class="resident"
    transform="translate({x + (width - @size) / 2.0} {top_of(F64(floor)) - @size - @lift})"
  >
    <image
      class.afloat={@depth > 0.0}
      href="/creatures/{look.name}.svg"
      width={@size}
      height={@size}
    />
  </g>
}

pub view Sprite(look: Look) {
  <img class="sprite" src="/creatures/{look.name}.svg" alt=""/>
}
