// The rigs that the ticket's cases use.
import ./rig { Rig }

pub fn first_rig() -> Rig {
  Rig.of([:undertaker, :tuner, :fishmonger, :baker, :jeweler, :florist])
}

pub fn first_rig_dabbed() -> Rig {
  first_rig()
    .dabbed(:jeweler, "GOLD", "G", :varnished)
    .dabbed(:jeweler, "GOLD", "L", :thinned)
    .dabbed(:baker, "BREAD", "B", :thinned)
}

pub fn sea_rig() -> Rig {
  Rig.of([:tuner, :florist, :baker, :laundry, :ironmonger, :fishmonger])
    .dabbed(:baker, "BREAD", "BA", :thinned)
    .dabbed(:baker, "BREAD", "R", :varnished)
    .dabbed(:laundry, "STEAM", "S", :varnished)
    .dabbed(:laundry, "STEAM", "T", :thinned)
    .dabbed(:laundry, "LAUNDRY", "NR", :thinned)
    .dabbed(:fishmonger, "OYSTERS", "R", :thinned)
}
