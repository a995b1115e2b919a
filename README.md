# Shop Sign Regatta

Patch a solar sail together from painted shop signs, and race the next street round Mercury. The Sun blisters your letters off as you go, and what's left is your ship's name: FRESH OYSTERS and PIANOS TUNED may come home as FRESH YES PAN TUNE.

It's a web page of HTML and SVG, written in Stet. Stet's pages are experimental, and this one has been tried only in Chromium.

    stet run --watch    # serves it at http://127.0.0.1:8080, and needs Node 22.15 or later
    stet test           # some of the tests need Chromium
    stet prove
    stet release        # writes the site to site/dist

## How to play

1. **Build.** Hang up to six of the twelve signs, by dragging, or by picking a sign and then a hook. Each one's tag gives its push and its heat. Bright paint pushes hardest. Dark paint runs hot, metal leaf glares on its neighbors, and tin beside a hotter sign curls and swings across its spar.
2. **Test.** Turn the beam past 120% to see what will burn, and what that does to your balance. Shade saves a sign's letters. Everything is repainted for the race.
3. **Dab.** At the signwriter's bench, varnish the letters that you want to keep, and thin those that you want to lose. The forecast there shows what will burn, and the name that's left. A sign keeps its dabs in the pile, so you can try another in its place.
4. **Race.** You have a minute for three laps. Tilt the sail with ← and →, the tiller, or a drag across the chart. ↓ is edge-on, ↑ is square, and P pauses, which lets you start again. The gold ◆ suggests a tilt for speed, and the dots show where you're headed. Going right of the ◆ on the sunny side cuts inside, which is shorter, but touching bunting or Mercury costs speed.

Win with one of the course's prize names in your ship's name, and you earn its rosette.

| Course | Prize names |
|-|-|
| Lamplighter's Round | SEA LADY; RED SEA |
| The Sun's Doorstep | SILVER RAY; FERAL PET |
| Bunting Alley | DRY OLD RIG; FRESH OYSTERS PIANOS TUNED |

"Copy their rig" hangs the rival's signs, with their dabs in place of yours. The browser remembers your rig, its dabs and the pile's, your best times, your rosettes and your ships' names.

## The rules that it keeps

The rules are in site/src/rules, which has no vars or views, and the tags' and the labels' are in yard/tags.stet and racing/labels.stet. The numbers under Proved are written out in the claims, so changing a constant can't change them. A tick is a sixtieth of a second. A rig is the signs that are hung, with their dabs. A sign's face is cut into patches, each with one letter or ornament at most.

Three limits apply to every row:

- **The proofs are of the rules, and not of the page.** That the page turns each press into the right move, and draws, says and saves the outcome, is only tested.
- **A saved rig or pile is checked each time that it's read,** and counts as damaged if it breaks these rules.
- **A proof covers the calls that return,** so none says that the page can't panic.

| Rule | Proved | Only tested |
|-|-|-|
| A sign's push comes from the paint that's showing | A sail's push is the sum, over the lit part of every patch, of its area of lettering and of ground, each weighted by its paint. A blistered letter counts as ground. At each tick of a race, a ship gets one push, from the light that her sail then catches, and then coasts. | That the patches cover each sign exactly. A letter's area, which is estimated from the strokes that are drawn. How much speed a push gives at each tilt, weight and distance from the Sun, and that it gives any. |
| A shaded sign gives none | Each sign is lit exactly where the other on its spar hasn't swung in front of it, and no ray lights both. A sign with nothing lit neither pushes nor twists, a sail that catches no light has no thrust, and without thrust there's no push. | Heat, glare, curling, and how far tin swings. |
| Lost letters shift your balance | At each tick, a ship's balance is worked out afresh from the paint that's showing, with each patch pushing at the middle of its lit part. | How far that balance twists the sail. |
| Sunlight never pulls | For any paint, tilt and place, the thrust has no part toward the Sun, and applying it never adds velocity toward the Sun. | Mercury's bending of the path, which does turn a ship sunward. |
| Mercury's shadow leaves everyone coasting | There's no light behind Mercury, and a ship there moves just as a coasting one does, whatever her signs and helm. | Mercury's size, and that there's light everywhere else. That coasting keeps her speed, unless she hits something. |
| The rival obeys the same rules, with signs you could have picked | Both ships start in the same place at the same speed, you with your rig and the rival with the course's. They're moved by one function, given only a helm. Every rig has six hooks, and no sign twice. | That both start with fresh paint: copying their rig and steering as they do is a dead heat. That each rival can be beaten. |
| Letters blister one at a time, near the Sun | A sail loses one letter at most in any ten ticks in a row, and none in light that's 120% of Mercury's or less. A letter whose middle is shaded stays on. A lost letter never comes back during a race, and no other paint changes. | That they do blister, when, and which goes first. How strong the light is at each place. The name that's left. |
| A varnished letter never blisters | No sail ever has a letter that's both varnished and blistered. Both ships start with just their rigs' dabs, and yours has just those to the end of the race. | That a thinned letter wears as a single coat does. That dabs change no push, heat or weight. That a ship without dabs sails and burns as before, by times and names that were pinned beforehand. |
| A sail has eight dabs | No rig has more than eight, and each is on a letter of a hung sign. | That the bench accepts every dab that fits, and that a press changes only the letter that was pressed. Telling a sign's ornaments from its letters. |
| A sign keeps its dabs in the pile | Taking a sign down changes no dab. Nor does hanging one, if the sail has room for its dabs. If not, it keeps as many as fit, in reading order, and **loses the rest, which may be all of them.** No other sign loses any. Taking a sign down and hanging it straight back leaves the sail and the pile as they were. The bench never changes the pile. A sign there has eight dabs at most, all on letters. | The notice that names lost dabs. That its Undo puts the sail and the pile back exactly, and erases nothing that was done since. That the pile makes no difference to the beam, the forecast or a race. |
| "Copy their rig" gives you just the rival's dabs | The sail gets just the rival's signs and dabs, so **your own dabs on those six signs are gone.** Every other sign keeps its own. | That Undo brings yours back. |
| The forecast is what a race gives, if you steer as it does | If a race is steered exactly as the forecast is, at every tick, your ship ends with the forecast's time, paint and lap for each lost letter. Nothing is promised for any other steering, however close. Working it out saves nothing. | That the forecast's steering keeps the needle on the gold mark. That the laps are counted rightly. That an earlier forecast is never shown. |
| A rosette takes a win with a prize name | Recording a win earns just that course's rosettes whose prize names are found in the ship's name. Recording a race never loses a rosette, or earns one twice or without a win. | Finding a prize name as whole words. That a dead heat or a loss is recorded as no win. That all six can be won, with the needle on the gold mark. |
| It's a one-minute dash | A race ends at tick 3,600, and sooner only if both ships have finished. The first to finish is ahead, a finish on the same tick is level, and if neither has finished, whoever is further round is ahead. | That a second is 60 ticks, at four frames a second or more. Measuring how far round a ship is. |
| A race that's started again is just like a new one | A race keeps the rig and the course that it began with. Starting again saves nothing, and says nothing aloud. | That the page makes the new race from that rig and course, and that it ends as a first race does. That nothing is recorded before a race ends. |
| Pausing never loses or changes a race | Pausing leaves the race just as it was. Sailing on from a pause puts that same race under way again. | That the race stands still in between, and ends as an unbroken one does. That the spot where "Pause" was sails on. |
| Each tag belongs to its own sign | However far tin swings, the space set aside for a tag touches its own sign, sticks out past neither end, and keeps off the band where the letters go and off every other tag's space. It's over another sign only if its own has swung along that spar. | That each tag fits its space and is in its sign's paints, and that the letters keep to their band. |
| A ship's label keeps off the other ship | Wherever the ships are, the side that's chosen for a label is clear of a square round each, however large the label is. | That labels are drawn on that side, and ships in those squares. That a label is clear of the other label, and of the chart's top and bottom. |
| The browser remembers | Recording a race keeps the last thirty ships, newest first. It never loses a trophy or worsens a best time, and leaves the other courses' records alone. | That the right name, time and result are recorded, and that they last through a reload. |

rules/ship.tests checks the step from paint to speed and twist, where the proofs stop. It compares racing ships with a slow model that follows the light a centimeter at a time. rules/outfit.tests compares runs of changes to the sail and the pile with another.

A damaged part of a save, such as a rig with a sign twice, its dabs, the pile's dabs or one ship's entry, is left out, and the page says so and keeps the rest. Text that isn't a JSON object is left out altogether. At the next save, the old text is kept under "regatta.replaced", or "regatta.unread" if none of it could be read.

The page's tests check which sign a press picks up, and read back its figures, the signs' strokes, and where things are on the chart. They check which words and notes are sent to the browser, but not how they sound, and they don't look at what the style sheets paint or animate. That a lost letter flies off only once is tested by its keeping its place in the document.

### Dabs, the forecast and rosettes

- **A letter is plain, varnished or thinned,** and "&" is a letter. A varnished one never blisters, and a thinned one has a single coat. Neither dab changes its push, heat or weight. Ornaments take nothing.
- **A sail has eight dabs.** A ninth is refused, with the reason. Changing a dab's kind is free, and wiping one gives it back.
- **Dabs go with their sign** from hook to hook, and into the pile. Changing one repaints the sail in the beam. They last through "Repaint", races and reloads, and "Start again" uses that race's own.
- **A sign in the pile keeps just the dabs that it left the sail with,** whether it was taken down or sent back by another. They don't count toward the eight, and make no difference to the beam, the forecast or a race. They show on its picture and while it's dragged, and a screen reader is told how many. The bench and "Wipe all" don't reach them.
- **A sign has its dabs again when it's hung,** on any hook, so taking one down and hanging it straight back changes nothing. If the sail hasn't room for them all, even with those of the sign that it replaces given back, it has the first in reading order and loses the rest. A notice names those, and no other sign loses any. A hang that loses nothing has no notice.
- **That notice offers Undo,** which puts the sail and the pile back as they were just before the hang. It doesn't run out. It stays until you use it, close it, leave the yard or reload, or until the sail or the pile changes, in any tab. After that the dabs are gone. There's never more than one Undo on offer.
- **"Copy their rig" gives the signs that it hangs just the rival's dabs,** in place of any that they had on the sail or in the pile. A sign that it sends to the pile keeps its own.
- **Saved dabs that are damaged, or break these rules,** are dropped with the warning: all of the sail's, or all of the pile's, whichever has the damage. Everything else stays. In the pile, a dab on a hung sign is damage, and so are nine on one sign. If the saved signs are damaged, the first rig is hung from the pile, with any dabs that its signs have there.
- **Gilt Parade** thins all of FRESH, and varnishes the G of GOLD and the N and S of RINGS. The other streets use no dabs.
- **The forecast sails the chosen course with the needle on the gold mark.** At every tick the tiller goes to the mark, less the sail's twist. It gives each doomed letter's lap, the name, the time or the laps at the bell, and the push and twist of the fresh and the finished sail, both uncurled and square at 100%.
- **The forecast follows any change within a second.** Until then it shows nothing of the earlier one. It records nothing. It's worked out in a worker, and was timed by hand at a quarter to half a second, in Chromium on a four-core machine. No test times it.
- **A rosette takes a win on its own course,** with the prize name in your ship's name as whole words, together and in order. A loss or a dead heat earns none. Each is earned once and kept for good, and past ships earn none in hindsight.
- **The finish picks out the course's prize words** even after a loss, and then says that a rosette takes a win. After a win it pins on each rosette, as new or as already held.
- **The bench is below the yard,** and "Dab letters" goes to it. Take up a brush, and press a letter. By keyboard, Tab goes from sign to sign and ← → along one, Enter or Space uses the brush, and V, T and W varnish, thin and wipe. At 360 by 640, each letter is at least 24 pixels each way.
- **A varnished letter** has an amber swipe and a glint. A thinned one is hollow, and has run.

### The page's own rules

- **While she's going backward,** the advice says so, promises no recovery, and says to go edge-on next time when heading into the light.
- **"Start again"** is offered beside that advice, and whenever the race is paused. The race runs on if it's ignored. It returns to the start line with the same rig and course, even if another tab has saved others, and waits for "Cast off". The paint is fresh, the clock is at zero and the tiller is square. The abandoned race isn't recorded, and no name is read out.
- **While the race is paused, "Sail on" takes the place of "Pause".** It's in the pause's own panel too, with "Start again" and "Back to the yard", which record nothing.
- **A press by mouse or finger that begins before the finish has been up for a second and a half does nothing to it,** since it may have been meant for the tiller. Keys work at once.
- **The sign that you press on is the sign that you pick up.** A drag, click or tap takes the sign that's drawn in front at that spot, as the press begins. Its frame and its roll count, and its glow, ropes and tag don't. A covered sign is taken by the part that still shows, or from the pile. Where no sign is drawn, a hook gives its own sign.
- **Putting a sign down goes by the hook,** and so does the keyboard. A drag that never goes more than 12 pixels, scrolling included, lights no hook and moves nothing, so a shaky click or a slow tap can't hang a swung tin on the hook behind it.
- **During a drag, the lit hook is the one that gets the sign.** It's the one under the pointer, even if the page has scrolled or the spars have dipped, and no other is lit. A second finger changes nothing.
- **Heat is given in °C,** and a bare ° is always an angle.
- **At 360 by 640 and larger,** the briefing, "Cast off" and the tiller show whole without scrolling. On a phone the briefing and the pause go below the tiller, and the chart shrinks if they need the room. The "Start again" beside the advice neither covers nor moves the tiller.
- **Hold a phone upright.** A window that's less than 640 high has no layout of its own, so a phone on its side can't show the chart and the tiller together.
- **At 360 by 640 and larger, the notices of a copy, lost dabs and a damaged save keep off "To the start line",** however the page is scrolled. In a wide window they're at the top. In a narrow one they're at the foot, and move up when that button comes near, and during a race. F8 goes to a notice's Undo. Neither notice that has one follows you out of the yard.
- **A tag keeps off its own sign's letters.** It hangs below its sign, but stands on top of tin that has swung.
- **A ship's label is on her far side from the other ship,** and so is the cry of a foul. That's above or below her, or beside her near the chart's top or bottom.
- **The chart's words** are at least eleven pixels on the screen, and its edge cuts off none at the start line.
- **The Undo of "Copy their rig"** brings back your own sail and pile, dabs and all, for ten seconds, or until either changes or you leave the yard. After that your own is gone.
- **Thirty names are kept.** The thirty-first drops the oldest. Best times, trophies and rosettes stay.
- **A save that can't be read at all** starts afresh, with a warning.

## Liberties

- **Mercury is a keel, and not Newton's gravity.** It bends a ship's path round itself and leaves her speed alone. With a plain pull toward Mercury, a brighter sail didn't make for a faster race.
- The Sun is very close, so that one side of the course burns. Its light is still parallel.
- Glare only heats. The frames, the spars, the bath and the rolled end of a tin give no push.
- Signs shade each other only along a spar. One that has swung is drawn a little high, so that you can see what it's covering.
- The ships pass through each other. If neither finishes, the one that's further round at the bell wins.
- The dots take the sail as it stands, so they shift as tin swings and letters go.

## The code

In site/src, art/ draws the signs and their brush alphabet, yard/ is the building screen, and racing/ is the race.

It uses Stet's look, icons, dialog, tabs, toasts and list_keys, and the dragging from extra/sortable. These parts were left out:

- extra/sortable's lists, since signs change places between fixed hooks and aren't put in order.
- widgets/shortcuts, since steering needs keys that are held and released, and the bench's act on the letter that has the focus.
- widgets/tooltips, since each figure is shown outright, where a finger can find it too.
- extra/data_table, since the forecast's four figures and a course's two prize names have nothing to sort or filter.
- extra/undo, since there's no history: only the latest "Copy their rig", or hang that cost dabs, can be undone, from its toast.
