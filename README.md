# Shop Sign Regatta

Patch a solar sail together from painted shop signs, and race the next street round Mercury. The Sun blisters your letters off as you go, and what's left is your ship's name: FRESH OYSTERS and PIANOS TUNED may come home as FRESH YES PAN TUNE.

The paint does the sailing. Bright paint pushes hardest, dark paint runs hot, metal leaf glares on its neighbors, and tin beside a hotter sign curls and swings across its spar. You hang up to six of twelve signs, and the rest wait in the *pile*. You can put *dabs* on their letters, of varnish to keep one or of thinner to lose it early. The hung signs and their dabs are your *rig*.

The game is a web page of HTML and SVG, written in Stet. Stet's pages are experimental, and this one has been tried only in Chromium.

## Sail a first race

You need Stet, and Node 22.15 or later. Run this in the project's folder, and open http://127.0.0.1:8080.

    stet run --watch

1. **Look at the yard.** Six signs are already hung in the test beam, and each one's tag gives its push and its heat. In a few seconds the fishmonger's tin swings over and shades the baker. Leave them as they are for this race.
2. **Press "Dab letters",** which takes you down to the signwriter's bench. Its forecast says that you'll be home in 52.80 s, as DENT FUN PAN TUNE FRESH YES RUSTY BREAD OLD RIGS PET FOE.
3. **Change that name.** Press the G of GOLD to varnish it. Then press "Thin", the L of GOLD and the B of BREAD. The forecast now has RUSTY READ GOD in it.
4. **Press "To the start line", and then "Cast off".** You have a minute for three laps. Tilt the sail with ← and →, and keep the white needle on the gold ◆, which suggests a tilt for speed.
5. **Beat Coffin Lane,** who take 57.85 s. Following the ◆ is enough. At the finish, what's left of your signs is read out.

Next time, hang other signs, by dragging them or by picking a sign and then a hook. Turn the beam past 120% to see what burns and what that does to your balance, since everything is repainted for the race. You can also steer with the tiller or by dragging across the chart, and ↓ is edge-on and ↑ is square. The dots show where you're headed. Going right of the ◆ on the sunny side is shorter, but touching bunting or Mercury costs speed.

A win earns the course's trophy. Win with one of its prize names in your ship's name, and you earn a rosette too.

| Course | Prize names |
|-|-|
| Lamplighter's Round | SEA LADY; RED SEA |
| The Sun's Doorstep | SILVER RAY; FERAL PET |
| Bunting Alley | DRY OLD RIG; FRESH OYSTERS PIANOS TUNED |

## What is proved, and what is only tested

`stet prove` runs the proofs, and `stet test` runs the tests, which need Chromium. The claims spell out the numbers below, so changing a constant can't change them. Three limits apply throughout:

- The proofs are of the rules. Only tests show that the page turns each press into the right move, and draws, says and saves the outcome.
- A proof covers the calls that return, so none says that the page can't panic.
- A saved rig or pile is checked against these rules each time that it's read.

A *tick* is a sixtieth of a second. A sign's face is cut into *patches*, each with one letter or ornament at most.

| Rule | This is proved | This is only tested |
|-|-|-|
| Push comes from the paint that's showing. | A sail's push is the sum, over the lit part of every patch, of its areas of lettering and ground, each weighted by its paint. A blistered letter counts as ground. At each tick of a race, a ship gets one push from the light that she then catches, and coasts. | The patches cover each sign exactly, and a letter's area is estimated from its strokes. A push gives speed, by tilt, weight and distance from the Sun. |
| A shaded sign gives none. | Each sign is lit exactly where the other on its spar hasn't swung in front of it, and no ray lights both. A sign with nothing lit neither pushes nor twists. A sail that catches no light has no thrust, and so no push. | Heat, glare and curling decide how far tin swings. |
| Lost letters shift your balance. | At each tick, balance is worked out afresh from the paint that's showing, with each patch pushing at the middle of its lit part. | That balance twists the sail by the right amount. |
| Sunlight never pulls. | For any paint, tilt and place, the thrust has no part toward the Sun, and never adds velocity toward it. | Mercury bends a ship's path, which does turn her sunward. |
| Everyone coasts in Mercury's shadow. | There's no light behind Mercury, and a ship there moves just as a coasting one does, whatever her signs and helm. | Mercury is the right size, and there's light everywhere else. Coasting keeps her speed, unless she hits something. |
| The rival obeys the same rules. | Both ships start in the same place at the same speed, each with her own rig and just its dabs. One function moves both, given only a helm. Every rig has six hooks, and no sign twice. | Both start with fresh paint, so copying their rig and their steering is a dead heat. Each rival can be beaten. |
| Letters blister one at a time, near the Sun. | A sail loses one letter at most in any ten ticks in a row, and none in light that's 120% of Mercury's or less. A letter whose middle is shaded stays on. A lost letter never comes back during a race, and no other paint changes. | Letters do blister, at the right time and in the right order. The light at each place and the name that's left are right. |
| Varnish keeps a letter. | No letter is ever both varnished and blistered. Your ship keeps just her rig's dabs to the end of the race. | A thinned letter wears as a single coat does. No dab changes push, heat or weight. |
| A sail has eight dabs. | No rig has more than eight, and each is on a letter of a hung sign. | The bench accepts every dab that fits, and changes only the letter that was pressed. "&" is a letter, and an ornament isn't. |
| A sign keeps its dabs in the pile. | Taking a sign down changes no dab. Nor does hanging one, if the sail has room for its dabs. If not, it keeps as many as fit, in reading order, and **loses the rest, which may be all of them.** No other sign loses any. Taking a sign down and hanging it straight back changes nothing. The bench never changes the pile. A sign there has eight dabs at most, all on letters. | The pile makes no difference to the beam, the forecast or a race. |
| "Copy their rig" copies their dabs too. | The sail gets just the rival's signs and dabs, so **your own dabs on those six signs are gone.** Every other sign keeps its own. | The button copies the chosen course's rival. |
| The forecast is what a race gives. | If a race is steered exactly as the forecast is, at every tick, your ship ends with its time, paint and lap for each lost letter. Nothing is promised for other steering, however close. Working it out saves nothing. | It keeps the needle on the gold ◆, by putting the tiller at the ◆ less the sail's twist. It counts the laps rightly. |
| A rosette takes a win with a prize name. | Recording a win earns just that course's rosettes whose prize names are found in the ship's name. Recording a race never loses a rosette, or earns one twice or without a win. | A prize name is found as whole words, together and in order. A loss or a dead heat is recorded as no win. All six can be won with the needle on the ◆. |
| It's a one-minute dash. | A race ends at tick 3,600, and sooner only if both ships have finished. The first to finish is ahead, and a finish on the same tick is level. If neither has finished, whoever is further round is ahead. | A second is 60 ticks, at four frames a second or more. How far round a ship is gets measured rightly. |
| Pausing never changes a race. | Pausing leaves the race just as it was, and sailing on puts that same race under way again. | The race stands still in between, and ends as an unbroken one does. |
| "Start again" gives a fresh race. | A race keeps the rig and the course that it began with. Starting again saves nothing, and says nothing aloud. | The new race has that rig and course, whatever another tab has saved, and ends as a first race does. Nothing is recorded before a race ends. |
| The browser remembers. | Recording a race keeps the last thirty ships, newest first. It never loses a trophy or worsens a best time, and leaves the other courses' records alone. | The right name, time and result are recorded. They last through a reload, as do your rig and pile. |
| Each tag belongs to its own sign. | However far tin swings, the space set aside for a tag touches its own sign, sticks out past neither end, and keeps off the letters' band and every other tag's space. It's over another sign only if its own has swung along that spar. | Each tag fits its space, and is in its sign's paints. The letters keep to their band. |
| A ship's label keeps off the other ship. | Wherever the ships are, the side that's chosen for a label is clear of a square round each, however large the label is. | Labels are drawn on that side, and ships in those squares. A label is clear of the other, and of the chart's top and bottom. |

Two slow models check the code as well. The one in rules/ship.tests follows the light a centimeter at a time, from paint to speed and twist, where the proofs stop. The one in rules/outfit.tests follows runs of changes to the sail and the pile. Tests also pin the times and names of some races.

The page's tests read back its figures, the signs' strokes, where things are, and which words and notes are sent to the browser. They don't hear the sound, see what the style sheets paint or animate, time the forecast, or drag with the right mouse button. They check that a lost letter flies off only once by its keeping its place in the document.

## The other rules

None of these is proved.

### Hanging signs

- **You pick up the sign that's drawn in front** where a drag, click or tap begins. Its frame and its roll count, and its glow, ropes and tag don't. A covered sign is taken by the part that still shows, or from the pile. Where no sign is drawn, a hook gives its own sign.
- **Putting a sign down goes by the hook,** and so does the keyboard. During a drag, only the hook under the pointer is lit, and it gets the sign, even if the page has scrolled or the spars have dipped. A second finger changes nothing.
- **A drag that never goes more than 12 pixels,** scrolling included, lights no hook and moves nothing. So a shaky click can't hang a swung tin on the hook behind it.

### Dabs and the pile

- **At the bench, you take up a brush and press a letter.** A ninth dab is refused, with the reason. Changing a dab's kind is free, wiping one gives it back, and any change repaints the sail in the beam.
- **The bench works by keyboard.** Tab goes from sign to sign, and ← and → go along one. Enter or Space uses the brush, and V, T and W varnish, thin and wipe.
- **Dabs go with their sign** to any hook and into the pile, and last through "Repaint" and races. Those in the pile don't count toward the eight, so a sign that's sent back makes room for the one that replaces it.
- **Dabs show on their sign,** in the pile and during a drag too. A varnished letter has an amber swipe and a glint, and a thinned one is hollow and has run. In the pile, a screen reader is told how many a sign has.
- **Gilt Parade is the only rival with dabs.** It thins all of FRESH, and varnishes the G of GOLD and the N and S of RINGS.

### Undo

- **Two moves show a notice with Undo.** One is "Copy their rig", and the other is a hang that loses dabs, whose notice names them. Undo puts the sail and the pile back exactly as they were before that hang, or before a run of copies. F8 goes to it.
- **Only the latest Undo is on offer.** It ends when you close it, leave the yard or reload, or when the sail or the pile changes in any tab, so it erases nothing that was done since. A copy's also runs out after ten seconds, and a hang's doesn't. After that, what the move cost is gone.

### The forecast and rosettes

- **The forecast sails the chosen course.** It gives each doomed letter's lap, the name, and the time or the laps at the bell. It also gives the push and twist of the fresh and the finished sail, both uncurled and square at 100%.
- **It follows any change within a second,** and shows nothing of the earlier forecast meanwhile. It's worked out in a worker, which took a quarter to half a second when it was timed by hand on four cores.
- **The finish picks out the course's prize words** even after a loss, and then says that a rosette takes a win. After a win it pins on each rosette, as new or as already held. Past ships earn none in hindsight.

### Racing

- **P or Escape pauses a race, and "Sail on" takes the place of "Pause".** The pause's own panel has "Sail on" too, with "Start again" and "Back to the yard".
- **"Start again" returns to the start line** and waits for "Cast off", with fresh paint, the clock at zero and the tiller square.
- **While you're going backward,** the advice says so, promises no recovery, and says to go edge-on next time when heading into the light. "Start again" is offered beside it, and the race runs on if you ignore that.
- **The finish ignores a press that begins in its first second and a half,** since it may have been meant for the tiller. Keys work at once.

### Damaged saves

- **A damaged part of a save is left out,** and the page warns you and keeps the rest. A part may be the signs, all of the sail's dabs, all of the pile's dabs, or one ship's entry. Breaking a rule counts as damage, as with a sign that's hung twice, or a dab in the pile on a hung sign.
- **If the signs are damaged,** the first rig is hung, with any dabs that its signs have in the pile. If the text isn't a JSON object, the game starts afresh, with the warning.
- **The next save keeps the old text,** under "regatta.replaced", or under "regatta.unread" if none of it could be read.

### The screen

- **The page is laid out for 360 by 640 and larger.** The briefing, "Cast off" and the tiller show whole without scrolling, and each letter on the bench is at least 24 pixels each way. Hold a phone upright, since on its side it can't show the chart and the tiller together.
- **On a phone, the briefing and the pause go below the tiller,** and the chart shrinks if they need the room. The "Start again" beside the advice neither covers nor moves the tiller.
- **The notices of a copy, lost dabs and a damaged save keep off "To the start line",** however the page is scrolled. In a wide window they're at the top. In a narrow one they're at the foot, and move up during a race and when that button comes near.
- **A tag hangs below its sign,** but stands on top of tin that has swung. Heat is given in °C, and a bare ° is always an angle.
- **A ship's label is on her far side from the other ship,** and so is the cry of a foul. That's above or below her, or beside her near the chart's top or bottom. The chart's words are at least eleven pixels on the screen, and its edge cuts off none at the start line.

### Liberties with the physics

- **Mercury is a keel, and not Newton's gravity.** It bends a ship's path round itself and leaves her speed alone. With a plain pull, a brighter sail didn't make for a faster race.
- The Sun is very close, so that one side of the course burns, but its light is still parallel.
- Glare only heats. The frames, the spars, the bath and the rolled end of a tin give no push.
- Signs shade each other only along a spar. One that has swung is drawn a little high, so that you can see what it's covering.
- The ships pass through each other.
- The dots take the sail as it stands, so they shift as tin swings and letters go.

## Known faults

- The notice of lost dabs doesn't tell like letters apart, such as the three Rs of MIRRORS.
- Escape doesn't put down a picked sign after a click on plain text.
- "Race again" takes the rig and course that another tab has saved, even bare spars.
- On a phone, a notice can lie over the bottom hooks or the bench.

## Finding your way in the code

The code is in site/src, and `stet release` builds the site in site/dist. The rules are in rules/, which has no vars or views, except that those for tags and labels are in yard/tags.stet and racing/labels.stet. The building screen is in yard/, the race is in racing/, and art/ draws the signs. A file's tests are beside it. Helpers for any test of the page are in testing/, and each folder's own are in its helpers.tests.

The page uses Stet's look, icons, dialog, tabs, toasts and list_keys, and the dragging from extra/sortable. It leaves out five parts that might have fitted:

- The lists of extra/sortable put things in order, but signs change places between fixed hooks.
- widgets/shortcuts doesn't suit steering, whose keys are held and released, or the bench, whose keys act on the letter that has the focus.
- widgets/tooltips isn't needed, since each figure is shown outright, where a finger can find it too.
- extra/data_table isn't needed, since there's nothing to sort or filter.
- extra/undo keeps a history, but only the latest move can be undone.
