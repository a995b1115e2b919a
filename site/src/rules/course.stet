// The three courses, and the street that's waiting on each.
import ./rig { Rig }

pub table Course | title: Str            | laps: u8 | start_radius: F64 | blurb: Str {
  lamplighter    | "Lamplighter’s Round" | 3        | 225.0             | "Three easy laps, with room to learn the tiller."
  doorstep       | "The Sun’s Doorstep"  | 3        | 270.0             | "Three wide laps, out to a buoy in the worst of the heat. Expect to lose some letters."
  bunting        | "Bunting Alley"       | 3        | 235.0             | "Three laps past six strings of flags. The inside lane is quick, and very narrow."
}

// Every course starts and ends on this bearing from Mercury, and is sailed clockwise.
pub const start_bearing = 225.0

// A buoy is tied to Mercury by a string of bunting, which snags any ship that cuts inside it.
pub data Buoy { bearing: F64, radius: F64 }

pub fn Course.buoys(self) -> List<Buoy> {
  places: List<(F64, F64)> = match self {
    :lamplighter => [(290.0, 160.0), (70.0, 170.0), (160.0, 170.0)]
    :doorstep => [(300.0, 180.0), (70.0, 210.0), (135.0, 240.0), (178.0, 250.0)]
    :bunting => [
      (262.0, 185.0), (312.0, 180.0), (50.0, 195.0), (95.0, 205.0), (140.0, 210.0), (185.0, 200.0),
    ]
  }

  places.map(((bearing, radius)) => Buoy { bearing, radius })
}

// `lane` is how far from Mercury the rival's skipper likes to sail.
pub data Rival { street: Text, rig: Rig, lane: F64 }

const gilt_parade_rig = Rig.of([:fishmonger, :ironmonger, :jeweler, :laundry, :florist, :sweep])
  .dabbed(:fishmonger, "FRESH", "FRESH", :thinned)
  .dabbed(:jeweler, "GOLD", "G", :varnished)
  .dabbed(:jeweler, "RINGS", "NS", :varnished)

pub fn Course.rival(self) -> Rival {
  match self {
    :lamplighter => Rival {
      street: "Coffin Lane",
      rig: Rig.of([:sweep, :undertaker, :vintner, :tuner, :florist, :baker]),
      lane: 312.0,
    }
    :doorstep => Rival {
      street: "Tinker’s Row",
      rig: Rig.of([:ironmonger, :dairy, :florist, :baker, :vintner, :laundry]),
      lane: 280.0,
    }
    :bunting => Rival { street: "Gilt Parade", rig: gilt_parade_rig, lane: 235.0 }
  }
}
