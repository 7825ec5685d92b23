// Short ways to write squares and dens in tests.
import ./den { Arm, Den }
import ./grid { Spot, Square }
import ./layout { Layout }

pub fn at(name: Str) -> Square { Square.parse(name) else panic("not a square") }

pub fn squares(names: Str) -> List<Square> { names.words().map(name => at(name)) }

pub fn spot_at(name: Str) -> Spot { Spot { corner: at(name) } }

// In the picture, # is rock, o is a cluster and S is the entrance. An arm is (length, bends).
pub fn den_of(picture: Str, arms: [(Size, Size)]) -> Den {
  rows = picture.lines()
  var rock = Set<Square>(), eggs = List<Square>(), entrance: Square? = none
  for row, line in rows {
    for column, mark in line.bytes {
      square = Square { column, row }
      match mark {
        '#' => rock.add(square)
        'o' => eggs.push(square)
        'S' => entrance = square
        else => {}
      }
    }
  }

  Den {
    width: rows[0].size,
    height: rows.size,
    entrance: entrance else panic("no entrance"),
    rock,
    eggs,
    arms: arms.map(((length, bends)) => Arm { length, bends }),
  }
}

// Water reaches the cluster at g2 only through f2, by way of e2 or f3.
pub fn cove() -> Den {
  picture = """
    ########
    S.....o#
    #...#.##
    #......#
    #o.....#
    ########
    """
  den_of(picture, [(2, 0), (5, 1), (9, 4)])
}

// The mother at the spot, with every square of each arm named. "" leaves an arm curled up.
pub fn layout_of(den: Den, spot: Str, routes: [Str]) -> Layout {
  var layout = Layout.new(den)
  layout.sit(spot_at(spot))
  for arm, route in routes {
    if not route.is_empty() { layout.lay(arm, squares(route)) }
  }

  layout
}
