// The test beam, and the sail that's standing in it.
import ../frames { FrameClock }
import ../rules/rig { Rig }
import ../rules/sail { Sail, Sunlight }

pub const strongest_beam = 250

pub type BeamPercent = Int where 0 <= it <= strongest_beam

// The sail has fresh paint whenever the rig changes. Nothing that burns here is lost for the race.
pub helper test_beam(rig: Rig) {
  pub var percent: BeamPercent = 100
  pub var sail = Sail(rig)
  pub live sunlight = Sunlight { strength: F64(@percent) / 100.0 }

  pub fn set_beam(to: BeamPercent) { @percent = to }
  pub fn repaint() { @sail = Sail(rig) }

  task shine {
    restart on rig

    repaint()
    var clock = FrameClock(await Window.next_frame())
    loop {
      now = await Window.next_frame()
      for _ in 0..clock.advance(now) { @sail.bask(@sunlight) }
    }
  }
}
