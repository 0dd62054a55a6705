// Each site is drawn as a house. It has five windows, and the share of them that are lit is the
// chance that there's something new inside.
const window_count = 5

// The drawings are 60 wide and 100 high, and stand on their bottom edge.
table Shape | wall: Str                    | roof: Str                           | door_x: Int {
  cottage   | "M5 100V58L30 33L55 58V100Z" | "M0 59L30 28L40 38V30H47V45L60 59L56 62L30 36L4 62Z" | 25
  townhouse | "M9 100V34H51V100Z"          | "M5 35L14 18H18V10H24V18H46L55 35Z" | 15
  gabled    | "M8 100V42H14V33H20V24H26V16H34V24H40V33H46V42H52V100Z" | "M24 13H36V17H24ZM6 40H15V44H6ZM45 40H54V44H45Z" | 25
  tower     | "M12 100V32H48V100Z"         | "M9 33A21 20 0 0 1 29 13V4H31V13A21 20 0 0 1 51 33Z" | 32
  bungalow  | "M3 100V60H57V100Z"          | "M0 61L11 43H40V35H47V43H49L60 61Z" | 43
}

table windows(shape: Shape) -> [(Int, Int); window_count] {
  :cottage   => [(11, 82), (36, 64), (26, 46), (41, 82), (16, 64)]
  :townhouse => [(35, 60), (17, 41), (35, 80), (35, 41), (17, 60)]
  :gabled    => [(16, 52), (39, 80), (26, 33), (13, 80), (36, 52)]
  :tower     => [(34, 39), (18, 80), (18, 39), (34, 59), (18, 59)]
  :bungalow  => [(25, 83), (9, 66), (43, 66), (9, 83), (26, 66)]
}

// A site keeps its house through a move or a new name, since that's chosen by its id.
pub view House(id: Str, chance: F64, ...svg) {
  live number = scramble(id)
  live shape = Shape.all[@number % Shape.all.size]
  live lit = (chance * F64(window_count)).round().to_int_clamped(0, window_count)

  <svg class="house paint-{@number / 7 % 6}" viewBox="0 0 60 100" aria-hidden="true" ...>
    <path class="wall" d={@shape.wall}/>
    <path class="roof" d={@shape.roof}/>
    <path class="door" d="M{@shape.door_x} 100V87a5 5 0 0 1 10 0V100Z"/>
    for i, (x, y) in windows(@shape) key i {
      <rect class="window" class.lit={i < @lit} x={x} y={y} width="8" height="10" rx="1"/>
    }
  </svg>
}

fn scramble(text: Str) -> Int {
  var hash: u32 = 2_166_136_261
  for byte in text.bytes { hash = (hash ^ u32(byte)) *% 16_777_619 }
  Int(hash >> 4)
}
