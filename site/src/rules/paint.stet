// What paint does with the light that lands on it.

pub type Percent = Int where 0 <= it <= 100

// `shine` is how much of the light a paint sends back. Only metal leaf is smooth enough to glare.
pub table Paint | label: Str     | shine: Percent | glares: Bool {
  silver        | "silver"       | 98             | true
  gold          | "gold leaf"    | 95             | true
  white         | "white"        | 80             | false
  cream         | "cream"        | 75             | false
  tin           | "bare metal"   | 72             | false
  yellow        | "yellow"       | 68             | false
  sky           | "sky blue"     | 62             | false
  rose          | "rose"         | 60             | false
  scarlet       | "scarlet"      | 40             | false
  green         | "bottle green" | 22             | false
  navy          | "navy"         | 15             | false
  oxblood       | "oxblood"      | 14             | false
  black         | "black"        | 3              | false
}

// Light that has landed. Each amount is an area in square centimeters, times a percentage of it.
// `glare` is the part of `reflected` that came off metal leaf.
pub data Light { absorbed: Int = 0, reflected: Int = 0, glare: Int = 0 }
  where absorbed >= 0 and 0 <= glare <= reflected

pub fn Paint.lit(self, area: Int) -> Light {
  proved require area >= 0

  // No light is lost, and none is made up.
  claim result.absorbed + result.reflected == area * 100
  claim result.reflected == area * @shine

  reflected = area * @shine
  Light { absorbed: area * 100 - reflected, reflected, glare: if @glares { reflected } else { 0 } }
}

pub fn Light.plus(self, other: Light) -> Light {
  Light {
    absorbed: @absorbed + other.absorbed,
    reflected: @reflected + other.reflected,
    glare: @glare + other.glare,
  }
}

// Light pushes once as it arrives, and again if it bounces off.
pub spec fn push_of(light: Light) -> Int { (light.absorbed + light.reflected) + light.reflected }

pub fn Light.push(self) -> Int {
  claim result == push_of(self) and result >= 0

  @absorbed + 2 * @reflected
}

expect Paint.black.lit(10).push() == 1030
expect Paint.gold.lit(10) == Light { absorbed: 50, reflected: 950, glare: 950 }
expect Paint.white.lit(10).glare == 0
