// The signs that both streets choose from.
import ./brush { Hand }
import ./paint { Paint }

pub type Material = oak | pine | canvas | glass | tin

// Widths are in centimeters, and every sign is a meter tall.
pub table Shop | label: Str | material: Material | width: u16 | kilos: u8 | ground: Paint
    | lettering: Paint | hand: Hand {
  jeweler    | "jeweler"     | :oak    | 240 | 7  | :gold    | :oxblood | :roman
  undertaker | "undertaker"  | :pine   | 230 | 3  | :black   | :cream   | :roman
  fishmonger | "fishmonger"  | :tin    | 280 | 5  | :tin     | :navy    | :casual
  baker      | "baker"       | :pine   | 210 | 4  | :cream   | :oxblood | :casual
  tuner      | "piano tuner" | :pine   | 230 | 4  | :green   | :gold    | :roman
  laundry    | "laundry"     | :pine   | 240 | 6  | :white   | :navy    | :block
  glazier    | "glazier"     | :glass  | 240 | 10 | :silver  | :black   | :roman
  sweep      | "sweep"       | :canvas | 220 | 1  | :black   | :yellow  | :block
  ironmonger | "ironmonger"  | :tin    | 280 | 6  | :scarlet | :white   | :block
  florist    | "florist"     | :canvas | 210 | 3  | :rose    | :green   | :casual
  dairy      | "dairy"       | :tin    | 280 | 5  | :sky     | :navy    | :block
  vintner    | "vintner"     | :oak    | 240 | 5  | :oxblood | :gold    | :casual
}

// A line of lettering. Each digit of `coats` says how many coats of paint that letter was given.
pub data Line { text: Str, coats: Str }

// Thin coats blister first, and the signwriter has chosen them with care: CRUSTY BREAD tends to
// come home as RUSTY BED.
table wording(shop: Shop) -> (Str, Str, Str, Str) {
  :jeweler    => ("*GOLD*", ".1899.", "~RINGS~", ".99394.")
  :undertaker => ("+DECENT+", ".995599.", "FUNERALS", "99944321")
  :fishmonger => (">FRESH>", ".66969.", "OYSTERS", "1923949")
  :baker      => ("CRUSTY", "199996", "^BREAD^", ".92949.")
  :tuner      => ("PIANOS", "949931", "#TUNED#", ".77992.")
  :laundry    => ("~STEAM~", ".19993.", "LAUNDRY", "9923949")
  :glazier    => ("MIRRORS", "9392331", "SILVERED", "98989921")
  :sweep      => ("CHIMNEYS", "59551925", "~SWEPT~", ".29979.")
  :ironmonger => ("HAMMERS", "9994321", "*& NAILS*", ".7.99895.")
  :florist    => ("@PRETTY@", ".919933.", "FLOWERS", "9494942")
  :dairy      => ("~CREAM &~", ".19299.3.", "*BUTTER*", ".699988.")
  :vintner    => ("BRANDY", "939291", "& WINES", "2.99963")
}

pub fn Shop.lines(self) -> (Line, Line) {
  (upper, upper_coats, lower, lower_coats) = wording(self)
  (Line { text: upper, coats: upper_coats }, Line { text: lower, coats: lower_coats })
}

// One mark for each patch of the sign. Both lines have a margin at either end. Saved dabs go by
// their places in this.
pub fn Shop.marks(self) -> Text {
  (upper, _, lower, _) = wording(self)
  " {upper}  {lower} "
}
