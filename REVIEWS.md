# Reviews

## 2027-01-08, at 98772d9

I found three small bugs, and none in the sailing, the forecast or the saves. What's likeliest to hurt a player is the first of the owner's questions below. "The sea rig" is the one in the ticket "Let a sign keep its dabs in the pile": piano tuner, florist, baker, laundry, ironmonger and fishmonger, with all eight dabs used.

### What I tried

I drove the built page in Chromium, in real time, by mouse, finger and keyboard, in windows from 360 by 640 to 1400 by 900.

- **Dabs.** The ticket's cases 1, 2 and 5, and 400 random hangs, take-downs, dabs and wipes. After each, the save and the pile's pictures agreed with a model of my own. Twelve of the hangs went over the limit of eight, and each gave its notice.
- **Copy and Undo.** Four copies in a row, a double click, a sign in hand, a change in another tab, and letting Undo run out.
- **Saves.** Sixteen odd or damaged ones, such as a dab twice, places off the sign, no rig, deep nesting and a text cut short. Also full storage, which gives a warning, and a 31st ship.
- **The forecast,** with no worker, and after leaving the yard while it's being worked out.
- **Races.** A win with two rosettes while another tab stripped the rig, a loss at the bell, pausing, starting again, and steering after the focus had moved. Through the rules alone, five rigs on each course under eight ways of steering: no ship left the chart.

I didn't try another browser, a real phone or a screen reader, and I didn't listen to the sound.

### Bugs, worst first

1. **The notice of lost dabs doesn't say which letter, where a word has several alike.**
   - Input: have the glazier in the pile, with the second R of MIRRORS varnished and the third thinned. With the sea rig up, hang it on the piano tuner's hook.
   - Right: the notice tells the Rs apart, as the bench's labels do ("The second R of MIRRORS"). README.md says that it names the lost dabs, and it's the only record left of them. Which R burns changes the ship's name.
   - Seen: "Thinned: R of MIRRORS. Varnished: R of MIRRORS."
2. **"Race again" can enter bare spars.**
   - Input: race the sea rig on Lamplighter's Round. Meanwhile, in a second tab, take all six signs down and choose Bunting Alley. At the first tab's finish, press "Race again".
   - Right: a ship with signs, or no race. The yard refuses bare spars, with "Hang a sign first".
   - Seen: the start line of Bunting Alley, with a ship called NAMELESS that has no signs. Whether "Race again" should follow another tab at all is the owner's choice. "Start again" doesn't.
3. **A drag that's canceled by Escape leaves a hook lit.**
   - Input: drag a sign over the top left hook, press Escape, move the mouse a few pixels, and let go.
   - Right: no hook is lit, since no sign is in hand.
   - Seen: the rig is unchanged, but that hook keeps the solid gold outline of a picked sign. Click another hook, and two look picked. A second Escape clears it.

### For the owner to decide

README.md allows the first two, and each loses a player's work.

1. **Just trying a sign on a full sail wipes its dabs for good.** This is README.md's open question, and it comes up in ordinary play, since any sail with eight dabs has no room. From the sea rig, choose Bunting Alley, copy their rig, and hang the baker on the sweep's hook. All three of the baker's dabs are lost, and that same move withdraws the copy's Undo. Or, with the sea rig up and two dabs on the jeweler in the pile, try the jeweler on the tuner's hook and put the tuner back. The jeweler is now plain. The notice comes only afterward, and has no Undo. The ticket was written so that trying a sign would cost nothing. Should the extra dabs be kept somewhere, or the hang be refused or undoable?
2. **"Copy their rig" wipes your dabs on the signs that it hangs, and doesn't say so.** The ticket asks for the wiping. But the notice says only "You've hung the same signs as Coffin Lane", and after ten seconds the sea rig's three dabs on the baker are past getting back. "Wipe all" has no Undo at all. Should the notice mention the dabs, or Undo last longer?
3. **The notice of lost dabs covers other things for 15 seconds,** unless it's dismissed. At 1400 by 900 it hides "To the start line". At 360 by 640 it follows you to the start and hides most of the briefing, which README.md says shows whole. "Cast off" and the tiller stay clear.

### What README.md calls proved

One sentence said too much: "A dab is refused only if it would break that." That's proved of `Rig.dab`, but the bench calls `Outfit.dab`, which claims only that the pile is unchanged. In a scratch copy I had it refuse a sixth dab, and had "Wipe" wipe every letter, and rules/outfit.stet still proved. The program does neither. README.md now lists that step as only tested.
