// How far away the road is, and the least height that can be read from there. Only this module can
// make a Road, so the two can't come apart.
import ./length { Distance, Mm }
import ./painter { Legibility, Painter }

pub type Road {
  pub readonly distance: Distance,
  pub readonly mm_per_meter: Legibility,
  pub readonly min_height: Mm,
}
  claim @min_height * 1_000 >= @distance * @mm_per_meter

pub fn Road.new(distance: Distance, shop: Painter) -> Road {
  claim result.distance == distance and result.mm_per_meter == shop.mm_per_meter
  claim result.min_height >= shop.least_height

  Road { distance, mm_per_meter: shop.mm_per_meter, min_height: shop.readable_height(distance) }
}
