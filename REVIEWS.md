# Reviews

## 2027-01-09, of d398824

One small bug, in the page. I found none in the rules.

### Bug: a double click on a dialog's button can rewind the morning

- **Input.** In a window of 1366 by 650, play the Revised Edition to 11:00, with a Ring at 10:00, and pause. Open "Reprints", and double-click "Close" with the mouse (the presses were 150 ms apart).
- **Right answer.** The list closes, and the morning is still at 11:00 with 1 meddle, as it is after one click. README.md has the list only pause the morning, and nobody asked to rewind.
- **What it did.** The clock went back to 9:32 with 0 meddles, and a reload came back there. The period key can still come forward, but nothing says that there was a rewind. I pressed Play, and the Ring and the rest of the morning were gone for good.
- **Also seen,** each time with a button that lies over the timeline:
  - At 1366 by 650, a double click on Reprint 45 opened its morning at 9:09, though it was left at 11:30. README.md says that it comes back "just as you left it". Reprints 35, 40, 50, 55 and 60 lie over the timeline too.
  - At 1280 by 800 and 1366 by 650, a double click on the Revised Edition's "Show me" left the demonstration paused at 9:00, where it should play.

### For the owner to decide

I saw each of these. README.md or the ticket allows the first three.

1. **An old tab can erase a newer morning with a key that does nothing.** Leave the Proofs paused at 9:05 in one tab. In a second, ring and play on to 10:30. Press the period key in the first, which moves nothing, and reload the second. It's at 9:05 with 0 meddles, and nothing warned of it. Should that count as "played last"?
2. **Nothing on the game's screen says, until noon, that a morning that was taken over earns nothing.** Take over the Field Notes at 9:01, with 0 meddles, and block the bridge yourself. It shows "1 meddle, par 1" and "1 of 1 claim on course", and at noon earns no tick, because the demonstration gave the ride. Only How to play warns of it, and the ticket doesn't say what such a morning earns.
3. **"Take over" discards a winning morning in one click,** with no question and no way back. The tick and the best stay.
4. **One damaged best costs all the bests and stars.** With `{"meddles":{"draft":1,"proofs":"x"}}` saved as `bests`, a win in the Field Notes left only its own best. The old text was copied to `bests.unread`. I could cause this only by editing what's saved.
5. **At 800 by 600, the notice that the browser won't save covers Tow, the clock and Rewind** until it's dismissed. It then stays away.

### What I tried

- **The built page, in Chromium, with real input and real time.** The ticket's cases 1 to 4 and most of 5 gave its figures. I also tried a held Enter, double clicks and double taps on "Take over", double clicks on the dialogs' buttons, a drag let go off the timeline, two tabs, and storage that's full, blocked or damaged.
- **Layout,** at 65 window sizes from 320 to 2560 pixels wide, in five editions. From 800 by 600 up, all that README.md promises was in view. No names overlapped at any size.
- **Speed.** Towing, steering and Faster held 60 frames a second, and kept time on a processor slowed fourfold. A morning with an order in nearly every tick came back in under a second.
- **The proved rules,** in 600 random games that were taken over, meddled with, rewound and resumed, in a test that isn't committed. Each event had all that it needed in its square, each slip matched the record, and each kept morning came back the same. All 170 detours were the shortest by distance on the map, as well as by stones. Nothing panicked.

I didn't try another browser or a real phone, or listen to the sounds.

## 2027-01-09, a second look, of de5c5a4

The code is the same as above, so I looked where that review didn't. One more small bug, in the page. I found none in the rules.

### Bug: a press meant for Pause or Rewind as noon comes can discard the whole morning

- **Input.** On a touch screen of 390 by 664, open the Revised Edition. Ride to the middle bridge, Block, open the street at once, and Ring. Let the clock run. After the Salute at 11:50 it races, and noon comes 0.6 seconds later. Put a finger on the middle of "Pause" at 11:57, and lift it just after noon.
- **Right answer.** The morning is kept with its 2 meddles, paused or at noon, and can be rewound. The finger went down on Pause, before there was a noon page. README.md has only "Ride it again" and "Take over" discard a morning, and the player chose neither. It already promises that a stray Enter or Space does nothing there.
- **What it did.** The tap counted as "Ride it again", which the noon page had put in that place. The page closed before its slip could be read, and the clock was at 9:00 with 0 meddles. The period key and a reload brought nothing back.
- **Also seen,** with one tap or click that came 0.02 to 0.6 seconds after noon:
  - on "Pause" or "Rewind" at 390 by 664
  - with the mouse, on "Pause" at 800 by 600 and at 1024 by 640
- **Where.** At 390 by 664, "Ride it again" covers the middles of Rewind, Pause and Faster in five of the six editions that I measured. At 390 by 800 the same tap did no harm, and at the eight sizes from 1280 wide up it covers the middle of none of them.

### For the owner to decide

I saw each of these, and README.md rules out none.

1. **With a cart hitched, the count can promise a win that never comes.** In the Proofs, ring at the Mayor at 9:05, tow the Statue at 9:11, ride to the corner southwest of the Market Cross, and stay there. It shows "3 of 3 claims on course" and "Unveiling due 10:31", but at noon the Statue hasn't been unveiled. The forecast supposes that you'll let go, as How to play says. The Proofs' marginal note doesn't, and still says to press Tow.
2. **A pinch on the timeline rewinds, and doesn't zoom.** At 390 by 800, spreading two fingers on it took 11:00 with 2 meddles back to 9:22 with 1. Any order then loses the rest. The same pinch on the claims zooms.
3. **The down arrow doesn't scroll to the claims, and costs what you had rewound.** At 800 by 600 they're below the window. Rewind from 11:00 to 10:00, click the book's text, and tap the down arrow. It counts as a ride, so the clock starts and the later hour is gone.
4. **Winning Reprint 60 says "History is now correct",** even when no other edition is ticked.

### What I tried

- **All 65 editions on the built page, in Chromium,** with its frames sped up. Each demonstration won in par. Taken over at 11:59 and reloaded, each gave the same events and earned no best. The ticket's cases 5 to 7 gave its figures, in real time.
- **Input.** Touch scrolling over the timeline, quick double taps on "Read it", Caps Lock, a period that needs Shift, and keys after a click in a dialog or behind it all behaved. Clicks reached the right stone at six sizes and pixel densities.
- **The browser.** A tab that came back by the Back button, or had been frozen, picked up another tab's mornings. Dark mode, forced colors and a larger font were readable. The audio started with the bell, even when Escape was the first key.
- **The rules,** in tests that aren't committed. The arrow keys can take every street from both ends, and a held key never rides in circles. In 1,500 games that aimed their meddles at people and carts, every name found room and nothing panicked. In the 150 that were also replayed from the diary, the forecast was never stale. Seven times, someone "came last" who had arrived in the same beat as another, which changes no slip.

Touch was emulated. I didn't try a real phone, another browser or a screen reader, or listen to the sounds.
