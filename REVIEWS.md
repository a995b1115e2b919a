# Reviews

## 2027-01-08, at 98772d9

I found three small bugs, and none in the sailing, the forecast or the saves. What's likeliest to hurt a player is the first of the owner's questions below. "The sea rig" is the one in the ticket "Let a sign keep its dabs in the pile": piano tuner, florist, baker, laundry, ironmonger and fishmonger, with all eight dabs used.

### What I tried

I drove the built page in Chromium, in real time, by mouse, finger and keyboard, in windows from 360 by 640 to 1400 by 900.

- **Dabs.** The ticket's cases 1, 2 and 5, and 400 random hangs, take-downs, dabs and wipes. After each, the save and the pile's pictures agreed with a model of my own. Twelve of the hangs went over the limit of eight, and each gave its notice.
- **Copy and Undo.** Four copies in a row, a double click, a sign in hand, a change in another tab, and letting Undo run out.
- **Saves.** Sixteen odd or damaged ones, such as a dab twice, places off the sign, no rig, deep nesting and a text cut short. Also full storage, which gives a warning, and a 31st ship.
- **The forecast,** with no worker, and after leaving the yard while it's being worked out.
- **Races.** A win with two rosettes while another tab stripped the rig, a loss at the bell, pausing, starting again, and steering after the focus had moved. Through the rules alone, five rigs on each course under eight ways of steering: no ship left the chart.

I didn't try another browser, a real phone or a screen reader, and I didn't listen to the sound.

### Bugs, worst first

1. **The notice of lost dabs doesn't say which letter, where a word has several alike.**
   - Input: have the glazier in the pile, with the second R of MIRRORS varnished and the third thinned. With the sea rig up, hang it on the piano tuner's hook.
   - Right: the notice tells the Rs apart, as the bench's labels do ("The second R of MIRRORS"). README.md says that it names the lost dabs, and it's the only record left of them. Which R burns changes the ship's name.
   - Seen: "Thinned: R of MIRRORS. Varnished: R of MIRRORS."
2. **"Race again" can enter bare spars.**
   - Input: race the sea rig on Lamplighter's Round. Meanwhile, in a second tab, take all six signs down and choose Bunting Alley. At the first tab's finish, press "Race again".
   - Right: a ship with signs, or no race. The yard refuses bare spars, with "Hang a sign first".
   - Seen: the start line of Bunting Alley, with a ship called NAMELESS that has no signs. Whether "Race again" should follow another tab at all is the owner's choice. "Start again" doesn't.
3. **A drag that's canceled by Escape leaves a hook lit.**
   - Input: drag a sign over the top left hook, press Escape, move the mouse a few pixels, and let go.
   - Right: no hook is lit, since no sign is in hand.
   - Seen: the rig is unchanged, but that hook keeps the solid gold outline of a picked sign. Click another hook, and two look picked. A second Escape clears it.

### For the owner to decide

README.md allows the first two, and each loses a player's work.

1. **Just trying a sign on a full sail wipes its dabs for good.** This is README.md's open question, and it comes up in ordinary play, since any sail with eight dabs has no room. From the sea rig, choose Bunting Alley, copy their rig, and hang the baker on the sweep's hook. All three of the baker's dabs are lost, and that same move withdraws the copy's Undo. Or, with the sea rig up and two dabs on the jeweler in the pile, try the jeweler on the tuner's hook and put the tuner back. The jeweler is now plain. The notice comes only afterward, and has no Undo. The ticket was written so that trying a sign would cost nothing. Should the extra dabs be kept somewhere, or the hang be refused or undoable?
2. **"Copy their rig" wipes your dabs on the signs that it hangs, and doesn't say so.** The ticket asks for the wiping. But the notice says only "You've hung the same signs as Coffin Lane", and after ten seconds the sea rig's three dabs on the baker are past getting back. "Wipe all" has no Undo at all. Should the notice mention the dabs, or Undo last longer?
3. **The notice of lost dabs covers other things for 15 seconds,** unless it's dismissed. At 1400 by 900 it hides "To the start line". At 360 by 640 it follows you to the start and hides most of the briefing, which README.md says shows whole. "Cast off" and the tiller stay clear.

### What README.md calls proved

One sentence said too much: "A dab is refused only if it would break that." That's proved of `Rig.dab`, but the bench calls `Outfit.dab`, which claims only that the pile is unchanged. In a scratch copy I had it refuse a sixth dab, and had "Wipe" wipe every letter, and rules/outfit.stet still proved. The program does neither. README.md now lists that step as only tested.

## 2027-01-08, a second look, at 7b6b2ae

I looked where the review above didn't, and found four small bugs, all in how the page takes a press. None loses anything that's saved, and I found none in the rules. The program hasn't changed since that review, so its findings stand too.

### What I tried

I drove the built page in Chromium, by mouse, keyboard and emulated fingers.

- **Presses.** The same spot pressed twice, taps that run on past the finish, two fingers, the wheel during a drag, a drag across the chart that ends outside it, and where the keyboard's focus goes.
- **Windows.** The start line at 68 sizes from 360 by 640 to 2560 by 1400, and on a phone held sideways. The bench at seven sizes, where a dab never moved the letters under the pointer. A register of thirty long names.
- **Saves.** Ones written by three older builds (2b10723, 39893b8 and ad49b75), which loaded whole with no warning. Also storage that's blocked outright, where the game plays on and warns.
- **The proved rules, in the page.** I watched a race on each course, tick by tick. Neither ship had a push or gained speed in the shadow, letters went singly and only near the Sun, and the name and time were recorded as shown. The 85 tests of site/src/rules pass as JavaScript too. With the processor slowed six times, the race's clock kept time.
- **Steering, through the rules alone.** Forty random rigs on the gold mark on each course all came home without a foul. All six prize names survived steering that was up to 5° off and corrected only every two thirds of a second.

I didn't try another browser, a real phone or a screen reader, and I didn't listen to the sound.

### Bugs, worst first

1. **On a tablet, a tap meant for the tiller dismisses the finish.**
   - Input: at 768 by 1024, race the first rig on Lamplighter's Round. Through the last seconds, tap the middle of the tiller every 0.7 seconds.
   - Right: the result stays up, and the name is read out, as SPEC.md says. A player steers right up to the line.
   - Seen: the finish opens with "Race again" where the tiller was, and the next tap presses it. The result was up for under half a second, the voice was canceled as it began, and the page was back at the start line. The race was recorded. At eight other sizes, such a tap left the finish up.
2. **After a scroll during a drag, the sign goes on a hook that isn't the lit one.**
   - Input: at 1366 by 650, with the first rig, drag the laundry over the top left hook. Turn the wheel down 100 pixels, and let go without moving the mouse.
   - Right: the hook that's lit is the one that gets the sign.
   - Seen: the top left hook stays lit, but the laundry is hung on the middle left, and the fishmonger goes to the pile.
3. **Escape doesn't put down a picked sign, once you've clicked on plain text.**
   - Input: click the laundry in the pile, click the heading "What the beam shows", and press Escape. Then click the top right hook, to pick up the piano tuner.
   - Right: Escape lets go of the laundry, as it does without the click on the heading.
   - Seen: the laundry is still in hand, and it replaces the piano tuner.
4. **A second finger spoils a drag.**
   - Input: at 1024 by 768, drag the laundry by finger to the top left hook. Touch the bottom right hook with another finger, lift that one, and then lift the first.
   - Right: the laundry is hung, since the page still shows it in hand and its hook lit.
   - Seen: nothing is hung. Likewise, a sign that's dragged to the pile stays aloft if another finger touches a sign there.

### For the owner to decide

1. **Pressing where "Pause" was throws the race away.** "Back to the yard" takes its place in the header, and doesn't ask. I paused at 30.3 seconds and pressed the same spot two seconds later, as one would to resume. The race was gone, and unrecorded. It's so at all five sizes that I tried, though a true double click is ignored. Should that spot say "Sail on"?
2. **A phone that's held sideways can't show the chart and the tiller together.** At 844 by 390, "Cast off" and the tiller are both below the screen's edge, and nothing says to turn the phone. The briefing doesn't mention dragging across the chart. README.md promises only 360 by 640 and larger. Should a short window be laid out too?
3. **The notice after "Copy their rig" also covers "To the start line",** which is the next thing that a player wants. I saw it at 1400 by 900 and at 1366 by 650. This goes with the third question above.
