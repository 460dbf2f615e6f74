// `masts loads` prints each working mast's load.
import bitset { BitSet }
import cli
import ../attendance { Attendance }
import ../pack { Pack }
import ../report
import ../share { Loads }
import ./lists { CapacityList, MastList, given_capacities, named_masts }
import ./messages { Failure, print, with_pack }

pub data Options {
  failed: List<MastList>,        // the masts that are down, as in 2,5
  capacity: List<CapacityList>,  // what every mast or one mast can carry, as in 3000,4=3500
  attendance: Attendance?,       // scale the loads to a crowd of this many people
}

pub Options is cli.Cli {
  failed as "-f --failed MASTS", capacity as "--capacity LIST", attendance as "--attendance N"
}

pub fn run(file: cli.File, options: Options) {
  with_pack(file, packed => print_loads(packed, options))
}

fn print_loads(packed: Pack, options: Options) {
  // Loads are worked out without drawing the map.
  claim Pack.paint never called

  // The loads are worked out for the failures and attendance given, and the table has those loads.
  claim before named_masts(lists, _) { lists == options.failed }
  claim before shown_loads(_, down, attending) {
    attending == options.attendance and last named_masts returned named and identical(named, down)
  }

  claim before report.load_table(_, down, printed, _) {
    last shown_loads(_, asked, _) returned found and identical(asked, down) and found == printed
  }

  // They add up to the crowd that was asked for, which is then the table's whole crowd.
  spec whole = options.attendance else packed.site.crowd
  claim before report.load_table(_, _, printed, _) { printed.total() == whole }

  // The table has capacities just if some were given, and then it has those.
  claim before given_capacities(lists, _) { lists == options.capacity }
  claim before report.load_table(_, _, _, limits) {
    if options.capacity.is_empty() {
      limits is none
    } else {
      last given_capacities returned given and limits == given
    }
  }

  mast_count = packed.site.mast_count()
  failed = named_masts(options.failed, mast_count)
  capacities = if options.capacity.is_empty() {
    none
  } else {
    given_capacities(options.capacity, mast_count)
  }

  loads = shown_loads(packed, failed, options.attendance)
  print(report.load_table(packed.site.names, failed, loads, capacities))
}

fn shown_loads(packed: Pack, failed: BitSet, attending: Attendance?) -> Loads {
  // They're the pack's loads for those failures, scaled to any attendance that isn't its own crowd.
  spec crowd = attending else packed.site.crowd
  claim before Pack.loads(_, down) { identical(down, failed) }
  claim if succeeds {
    last Pack.loads returned found
      and if crowd == packed.site.crowd {
        result == found
      } else {
        attendance.is_scaled(result, found, crowd)
      }
  }

  // Scaled or not, they add up to the crowd, and a failed mast carries nobody.
  claim if succeeds {
    result.total() == crowd and result.is_sound(packed.site.mast_count(), failed)
  }

  loads = packed.loads(failed)
  people = attending else return loads
  attendance.scale(loads, people) catch _ {
    fail Failure.bad_input("--attendance has no crowd to scale, since the pack has nobody in it")
  }
}
