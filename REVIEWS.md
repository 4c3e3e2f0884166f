# Reviews

## 2027-01-09, of d398824

One small bug, in the page. I found none in the rules.

### Bug: a double click on a dialog's button can rewind the morning

- **Input.** In a window of 1366 by 650, play the Revised Edition to 11:00, with a Ring at 10:00, and pause. Open "Reprints", and double-click "Close" with the mouse (the presses were 150 ms apart).
- **Right answer.** The list closes, and the morning is still at 11:00 with 1 meddle, as it is after one click. README.md has the list only pause the morning, and nobody asked to rewind.
- **What it did.** The clock went back to 9:32 with 0 meddles, and a reload came back there. The period key can still come forward, but nothing says that there was a rewind. I pressed Play, and the Ring and the rest of the morning were gone for good.
- **Also seen,** each time with a button that lies over the timeline:
  - At 1366 by 650, a double click on Reprint 45 opened its morning at 9:09, though it was left at 11:30. README.md says that it comes back "just as you left it". Reprints 35, 40, 50, 55 and 60 lie over the timeline too.
  - At 1280 by 800 and 1366 by 650, a double click on the Revised Edition's "Show me" left the demonstration paused at 9:00, where it should play.

### For the owner to decide

I saw each of these. README.md or the ticket allows the first three.

1. **An old tab can erase a newer morning with a key that does nothing.** Leave the Proofs paused at 9:05 in one tab. In a second, ring and play on to 10:30. Press the period key in the first, which moves nothing, and reload the second. It's at 9:05 with 0 meddles, and nothing warned of it. Should that count as "played last"?
2. **Nothing on the game's screen says, until noon, that a morning that was taken over earns nothing.** Take over the Field Notes at 9:01, with 0 meddles, and block the bridge yourself. It shows "1 meddle, par 1" and "1 of 1 claim on course", and at noon earns no tick, because the demonstration gave the ride. Only How to play warns of it, and the ticket doesn't say what such a morning earns.
3. **"Take over" discards a winning morning in one click,** with no question and no way back. The tick and the best stay.
4. **One damaged best costs all the bests and stars.** With `{"meddles":{"draft":1,"proofs":"x"}}` saved as `bests`, a win in the Field Notes left only its own best. The old text was copied to `bests.unread`. I could cause this only by editing what's saved.
5. **At 800 by 600, the notice that the browser won't save covers Tow, the clock and Rewind** until it's dismissed. It then stays away.

### What I tried

- **The built page, in Chromium, with real input and real time.** The ticket's cases 1 to 4 and most of 5 gave its figures. I also tried a held Enter, double clicks and double taps on "Take over", double clicks on the dialogs' buttons, a drag let go off the timeline, two tabs, and storage that's full, blocked or damaged.
- **Layout,** at 65 window sizes from 320 to 2560 pixels wide, in five editions. From 800 by 600 up, all that README.md promises was in view. No names overlapped at any size.
- **Speed.** Towing, steering and Faster held 60 frames a second, and kept time on a processor slowed fourfold. A morning with an order in nearly every tick came back in under a second.
- **The proved rules,** in 600 random games that were taken over, meddled with, rewound and resumed, in a test that isn't committed. Each event had all that it needed in its square, each slip matched the record, and each kept morning came back the same. All 170 detours were the shortest by distance on the map, as well as by stones. Nothing panicked.

I didn't try another browser or a real phone, or listen to the sounds.
