// A puzzle as it is given to the player.
import ./grid { Spot, Square, max_side }

pub type Side = Int where 1 <= it <= max_side

// The most squares that an arm may cover, and the most times that it may turn.
pub data Arm { length: Size, bends: Size }

pub data Den {
  width: Side,
  height: Side,
  entrance: Square,
  rock: Set<Square>,
  eggs: List<Square>,
  arms: List<Arm>,
}

pub fn Den.contains(self, square: Square) -> Bool {
  square.column < @width and square.row < @height
}

pub fn Den.is_water(self, square: Square) -> Bool {
  @contains(square) and not @rock.has(square) and not @eggs.has(square)
}

pub fn Den.has_room(self, spot: Spot) -> Bool {
  claim result == every square: Square {
    if spot.covers(square) { @is_water(square) }
  }

  spot.squares().all(square => @is_water(square))
}

// Every square, in reading order. The builder draws from these, so the order must not change.
pub fn Den.squares(self) -> List<Square> {
  claim every square: Square { result.has(square) == @contains(square) }

  var squares = List<Square>()
  for row in 0..@height {
    for column in 0..@width { squares.push(Square { column, row }) }
  }

  squares
}

// Every spot where the mother fits. The builder depends on their order too.
pub fn Den.spots(self) -> List<Spot> {
  claim every spot: Spot { result.has(spot) == @has_room(spot) }

  prove every spot: Spot { spot.covers(spot.corner) and Spot.at(spot.corner) == spot }
  @squares().filter_map(corner => Spot.at(corner)).filter(spot => @has_room(spot))
}
