// Rigs that many tests use. The first rig itself is a constant in outfit.stet.
import ./outfit { first_rig }
import ./rig { Hook, Rig }
import ./shops { Shop }

pub fn first_rig_dabbed() -> Rig {
  first_rig
    .dabbed(:jeweler, "GOLD", "G", :varnished)
    .dabbed(:jeweler, "GOLD", "L", :thinned)
    .dabbed(:baker, "BREAD", "B", :thinned)
}

// It uses all eight dabs, and wins Lamplighter's Round with RED SEA LADY in its name.
pub fn sea_rig() -> Rig {
  Rig.of([:tuner, :florist, :baker, :laundry, :ironmonger, :fishmonger])
    .dabbed(:baker, "BREAD", "BA", :thinned)
    .dabbed(:baker, "BREAD", "R", :varnished)
    .dabbed(:laundry, "STEAM", "S", :varnished)
    .dabbed(:laundry, "STEAM", "T", :thinned)
    .dabbed(:laundry, "LAUNDRY", "NR", :thinned)
    .dabbed(:fishmonger, "OYSTERS", "R", :thinned)
}

// In reading order.
pub fn shops_on(rig: Rig) -> List<Shop> { Hook.all.filter_map(hook => rig.at(hook)) }
