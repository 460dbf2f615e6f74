// Scales loads from the crowd that was packed to the crowd that came.
import ./share { Loads }

pub type Attendance = Int where 1 <= it <= 1_000_000_000

pub data NoCrowd {}

type People = Decimal(0)

// `shown` is less than one person away from `load * attendance / crowd`.
spec fn is_near(shown: Int, load: Int, crowd: Int, attendance: Int) -> Bool {
  (shown - 1) * crowd < load * attendance < (shown + 1) * crowd
}

pub spec fn is_scaled(shown: Loads, loads: Loads, attendance: Int) -> Bool {
  shown.by_mast.size == loads.by_mast.size
    and is_near(shown.unserved, loads.unserved, loads.total(), attendance)
    and every index, load in loads.by_mast {
      is_near(shown.by_mast[index], load, loads.total(), attendance)
    }
}

// Rounding each figure to the nearest person can lose or invent people, as when three thirds of 100
// come to 99. So this uses the largest remainder method, which gives the nearest figures whenever
// they do add up. Of equal fractions, the one that's higher in the table is rounded up first.
pub fn scale(loads: Loads, attendance: Attendance) -> Loads fails NoCrowd {
  require loads.unserved >= 0, every load in loads.by_mast { load >= 0 }
  claim fails == (loads.total() == 0)

  // Every figure is less than one person away from its exact value.
  claim if succeeds { is_scaled(result, loads, attendance) }

  // Nobody is lost or invented, nothing is negative, and nobody is put where nobody was.
  claim if succeeds { result.total() == attendance }
  claim if succeeds {
    result.unserved >= 0 and if loads.unserved == 0 { result.unserved == 0 }
  }

  claim if succeeds {
    every index, load in result.by_mast {
      load >= 0 and if loads.by_mast[index] == 0 { load == 0 }
    }
  }

  // The crowd's own size changes nothing.
  claim if attendance == loads.total() { succeeds and result == loads }

  figures = People.units(attendance).split_by_weights(loads.by_mast + [loads.unserved])
    else fail NoCrowd {}
  mast_count = loads.by_mast.size
  Loads {
    by_mast: figures[..mast_count].map(people => people.units),
    unserved: figures[mast_count].units,
  }
}
