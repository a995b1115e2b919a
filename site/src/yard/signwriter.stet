// The signwriter's bench, where the letters of the hung signs are dabbed.
import widgets/list_keys
import ../art/lettering { Mark }
import ../art/signboard { color }
import ../rules/dabs { Dab, Letter, spell, words_of }
import ../rules/forecast { Forecast }
import ../rules/patch { Row, lay_out }
import ../rules/rig { Hook, Rig }
import ../rules/shops { Shop }
import ../saved
import ./forecast_panel { ForecastPanel, forecaster }

table Brush | label: Str | shortcut: Str | dab: Dab?        | hint: Str {
  varnish   | "Varnish"  | "v"           | some(:varnished) | "Press a letter, and it will never blister."
  thin      | "Thin"     | "t"           | some(:thinned)   | "Press a letter, and it will blister early."
  wipe      | "Wipe"     | "w"           | none             | "Press a letter, to get its dab back."
}

pub view SignwritersBench() {
  var brush = Brush.varnish
  live forecast = forecaster(saved.own_rig, saved.chosen_course)

  // A refusal stays up until the rig or the brush changes.
  var refused_on: Rig? = none
  live is_refused = @refused_on == saved.own_rig and saved.own_rig.dabs_left() == 0

  fn take_up(chosen: Brush) {
    @brush = chosen
    @refused_on = none
  }

  fn touch(letter: Letter) {
    kind = @brush.dab else return saved.wipe(letter)
    is_done = saved.dab(letter, kind)
    @refused_on = if is_done { none } else { saved.own_rig }
  }

  <section id="bench" class="panel signwriter" aria-labelledby="bench-title" tabindex="-1">
    <div class="work">
      <h2 id="bench-title" class="eyebrow">"The signwriter’s bench"</h2>
      <div class="tools">
        <div class="segmented" role="group" aria-label="Brush">
          for choice in Brush.all {
            <button aria-pressed={@brush == choice} on.click={take_up(choice)}>
              <Sample dab={choice.dab}/>{choice.label}
            </button>
          }
        </div>
        <p id="dabs-left" role="status">
          "{saved.own_rig.dabs_left().with_noun("dab", "dabs")} left"
        </p>
        <button class="small" on.click={saved.wipe_all()}>"Wipe all"</button>
        <p id="brush-hint" class.refused={@is_refused} role="status">
          if @is_refused { "All eight dabs are in use. Wipe one first." } else { {@brush.hint} }
        </p>
      </div>
      if saved.own_rig.is_bare() { <p>"Hang a sign, and its letters will be laid out here."</p> }
      <div class="trestles">
        for hook in Hook.all {
          shop = saved.own_rig.at(hook) else continue
          <Trestle
            key={shop}
            shop={shop}
            rig={saved.own_rig}
            forecast={@forecast.current}
            on.touch={touch(value)}
            on.take_up={take_up(value)}
          />
        }
      </div>
      <p class="keys">
        "By keyboard, Tab goes from sign to sign, and ← → along one. V varnishes, T thins and W wipes."
      </p>
    </div>
    <ForecastPanel rig={saved.own_rig} course={saved.chosen_course} forecast={@forecast.current}/>
  </section>
}

view Sample(dab: Dab?) {
  <svg class="sample" viewBox="-42 -80 84 160" preserveAspectRatio="none" aria-hidden="true">
    <Mark mark={'A'} hand={:block} dab={dab}/>
  </svg>
}

// One sign's letters. They're all one width here, so that an I is as easy to press as an M.
view Trestle(shop: Shop, rig: Rig, forecast: Forecast?, on.touch: Letter, on.take_up: Brush) {
  live patches = lay_out(shop)
  live letters = words_of(shop).flat_map(word => word)

  // The position in `letters` that the Tab key stops at.
  var current: Size = 0

  fn key_down(event: KeyEvent, at: Size) {
    if event.ctrl or event.alt or event.meta { return }
    if list_keys.move_for(event.key, :row) is some(move) {
      next = list_keys.item_after(move, at, @letters.size, :wrap, _ => true) else return
      event.prevent_default()
      Window.focus("letter-{shop.name}-{@letters[next].place}")
    } else if Brush.all.first_where(it => it.shortcut == event.key.lower_ascii()) is some(brush) {
      on.take_up(brush)
      on.touch(@letters[at])
    }
  }

  <div
    class="trestle"
    role="group"
    aria-label="The {shop.label}’s letters"
    style.color={color(shop.lettering)}
    style.--ground={color(shop.ground)}
  >
    for row in Row.all {
      <div class="line">
        for at, letter in @letters key at {
          piece = @patches[letter.place]
          if piece.row != row { continue }
          dab = rig.dabs.get(letter)
          lap = forecast?.lap_of_loss(letter)
          <button
            id="letter-{shop.name}-{letter.place}"
            class="plain letter"
            class.doomed={lap is not none}
            class.ampersand={piece.mark == '&'}
            tabindex={if at == @current { 0 } else { -1 }}
            aria-label="{describe(letter)}: {dab?.name else "plain"}"
            aria-describedby={if lap is none { none } else { "doom-{shop.name}-{letter.place}" }}
            on.focus={@current = at}
            on.keydown={key_down(event, at)}
            on.click={on.touch(letter)}
          >
            <svg viewBox="-46 -80 92 160" preserveAspectRatio="none" aria-hidden="true">
              <Mark mark={piece.mark} hand={shop.hand} dab={dab}/>
            </svg>
            if lap is some(number) {
              <span id="doom-{shop.name}-{letter.place}" class="doom">"lap {number}"</span>
            }
          </button>
        }
      </div>
    }
  </div>
}

fn describe(letter: Letter) -> Text {
  if letter.mark() == '&' { return "The {letter.shop.label}’s &" }
  word = words_of(letter.shop).first_where(it => it.has(letter)) else panic("it's in no word")
  alike = word.filter(it => it.mark() == letter.mark())
  which = if alike.size == 1 {
    ""
  } else {
    ["first ", "second ", "third "][alike.count(it => it.place < letter.place)]
  }

  "The {which}{letter.mark()} of {spell(word)}"
}
