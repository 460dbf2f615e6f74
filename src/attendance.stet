// Scales loads from the crowd that was packed to the crowd that came.
import ./share { Loads }

pub type Attendance = Int where 1 <= it <= 1_000_000_000

pub data NoCrowd {}

type People = Decimal(0)

// Rounding each figure to the nearest person can lose or invent people, as when three thirds of 100
// come to 99. So this uses the largest remainder method, which gives the nearest figures whenever
// they do add up. Of equal fractions, the one that's higher in the table is rounded up first.
pub fn scale(loads: Loads, attendance: Attendance) -> Loads fails NoCrowd {
  require loads.unserved >= 0, every load in loads.by_mast { load >= 0 }

  figures = People.units(attendance).split_by_weights(loads.by_mast + [loads.unserved])
    else fail NoCrowd {}
  mast_count = loads.by_mast.size
  Loads {
    by_mast: figures[..mast_count].map(people => people.units),
    unserved: figures[mast_count].units,
  }
}
