// The race that's on, and the loop that runs it.
import ../frames { FrameClock }
import ../rules/logbook { Voyage }
import ../rules/prizes { Prize }
import ../rules/race { Race }
import ../rules/rig { Rig }
import ../saved
import ../sounds
import ../speaker { Speaker }
import ./tiller

pub type Phase = building | ready | sailing | paused | finished

pub var phase = Phase.building
pub var contest = Race(Rig.bare(), :lamplighter)

// Those that the last race to finish earned, and that weren't held before it.
pub var new_rosettes: List<Prize> = []

pub fn go_to_start() { line_up(Race(saved.own_rig, saved.chosen_course)) }

// The rig and the course are this race's own, since another tab may have saved others.
pub fn start_again() {
  // The abandoned race changes nothing that's saved, and no name is read out.
  claim never uses Storage.set
  claim never uses Speaker.say

  line_up(Race(@contest.rig, @contest.course))
}

fn line_up(take fresh: Race) {
  @contest = fresh
  @phase = :ready
  sounds.hush()
  tiller.release_keys()
  tiller.put_to(0.0)
  Window.scroll("html", 0, 0)
}

pub fn go_to_yard() {
  @phase = :building
  sounds.hush()
  Window.focus("enter")
}

pub fn sail_on() {
  claim if old @phase == :paused { @phase == :sailing and identical(@contest, old @contest) }

  if @phase == :ready { sounds.bell() }
  if @phase is :ready | :paused { @phase = :sailing }
}

pub fn pause() {
  claim identical(@contest, old @contest)
  claim @phase == if old @phase == :sailing { :paused } else { old @phase }

  if @phase == :sailing { @phase = :paused }
}

pub fn key_down(event: KeyEvent) {
  if @phase is :building | :finished or event.ctrl or event.alt or event.meta { return }
  match event.key {
    "Escape" => pause()
    "p" | "P" if not event.repeat => if @phase == :paused { sail_on() } else { pause() }
    else => tiller.key_down(event)
  }
}

task run {
  run while @phase is :ready | :sailing | :paused

  var clock = FrameClock(await Window.next_frame())
  loop {
    now = await Window.next_frame()
    for _ in 0..clock.advance(now) {
      tiller.follow_held_keys()
      if @phase == :sailing { tick() }
    }
  }
}

fn tick() {
  letters_lost = @contest.yours.jetsam.size
  mishaps = @contest.yours.flight.motion.mishaps()
  @contest.tick(tiller.helm)
  if @contest.yours.jetsam.get(letters_lost) is some(lost) { sounds.letter_pops(lost.flake.mark) }
  if @contest.yours.flight.motion.mishaps() > mishaps { sounds.thud() }
  if @contest.yours.has_finished or @contest.is_over() { finish() }
}

fn finish() {
  // A winner needn't wait to see the rival sail home.
  while not @contest.is_over() { @contest.tick(tiller.helm) }
  @phase = :finished
  ship = @contest.yours
  @new_rosettes = saved.log_voyage(Voyage {
    course: @contest.course,
    name: ship.sail.name(),
    ticks: if ship.has_finished { u16(ship.ticks) } else { none },
    has_won: @contest.standing() == :ahead,
  })

  sounds.bell()
  if saved.has_sound { sounds.read_out(ship.sail.name()) }
}

// A key that's let go in another window is never reported.
task pause_when_away {
  loop {
    await Window.wait_for(["blur"])
    tiller.release_keys()
    pause()
  }
}
