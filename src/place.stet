// Places, as routes and the diary name them: pixels of the wide picture at its default width.
// Nothing else is called a place. The night has spots, and the painting has points.
import ./hippo { Hippo }
import ./lake { Spot }
import ./rules

const pixel_size = 5

pub const columns = lake.width / pixel_size
pub const rows = lake.height / pixel_size

pub data Place { x: u16, y: u16 }

pub Place is Shown {
  fn text(self) -> Text { "{@x} {@y}" }
}

pub fn of(spot: Spot) -> Place {
  Place { x: u16(spot.x / pixel_size), y: u16(spot.y / pixel_size) }
}

// Every tie between hippos goes to the one for which this is least.
pub fn Place.rank(self) -> (u16, u16) { (@y, @x) }

pub fn Place.nearest_hippo(self, hippos: [Hippo]) -> Size {
  require hippos.size > 0
  claim result < hippos.size and rules.is_nearest(self, hippos[result].at, hippos)

  hippos.find_min_by(member => (@distance_squared(of(member.at)), of(member.at).rank()))
    else panic("the herd isn't empty")
}

fn Place.distance_squared(self, other: Place) -> Int {
  across = Int(@x) - other.x
  down = Int(@y) - other.y
  across * across + down * down
}
