# As Written in Chapter Three

This is a puzzle game about making a history book come true. A historian has cycled back to Nether Tarrying on the 3rd of June, 1687, and found that her book is wrong. It's too late to change the book, so you change the morning. You ride her bicycle through the town, blocking a messenger, ringing the bell at a slow bishop or towing a cart, until things happen in the order that she wrote.

At noon the page prints what happened beside what she wrote, with an errata slip for the differences. You win by leaving the slip empty. Each block, ring or tow is a *meddle*, and *par* is how many meddles it should take. There are five editions of the chapter to make true, and then sixty reprints. At the usual speed, a morning takes two minutes.

## Running it

The game is a web page written in Stet, whose pages are experimental. You need Stet, and Node 22.15 or later. Run these commands in this folder.

    stet run --watch    # serves the game at http://127.0.0.1:8080
    stet prove          # proves the claims
    stet test           # runs the tests, some of them in Chromium
    stet release        # writes the site to site/dist

## Your first morning

1. Run `stet run --watch`, and open http://127.0.0.1:8080. A first visit opens at the Field Notes, with the clock stopped at 9:00.
2. Read the book's one claim: "The Charter was signed before the Ban was cried." The times under it are "Charter due 9:49" and "Ban due 9:31", so the Messenger who cries the Ban has to be held up.
3. Click the middle of the middle bridge, which is circled and marked "Block here!". The clock starts, and the bicycle is there within two seconds.
4. Once the bicycle has stopped, press **Block**. Do it before 9:15, which is ten seconds after your click. The Ban is now due at 9:54, and the counts under the clock say "1 meddle, par 1" and "1 of 1 claim on course".
5. Press **Faster**, and leave the bicycle where it is. The Messenger turns back at the barrier, and goes round by the lower bridge.
6. At noon the slip says "None. The author regrets nothing.", and is stamped "As written". The Field Notes get a tick for the win, and a star for doing it in par. Press **On to the First Draft** to go on.

If you were too late with Block, press **Rewind** until the clock says 9:00, and go on from step 3.

## What's proved and what's tested, in brief

These things are proved of the game behind the page:

- No event happens before the people and things that it needs have arrived.
- Blocked townspeople choose the shortest route still open to them.
- The errata slip lists exactly the claims that the recorded order of events contradicts.
- The count of meddles is exactly those in the morning as it stands.
- Only a win of your own is recorded as a tick or a best, and a win never makes a best worse.

The map, the story, the pars and the forecast are only tested. So is what the page draws, what its buttons and keys do, and what the browser stores. [The proofs and tests in detail](#the-proofs-and-tests-in-detail) says just where each proof ends.

## How to play

| To | Do this |
|-|-|
| Ride | Click a street, or hold the arrow keys or W, A, S and D. Click someone, or their name on the timeline, to follow them. |
| Block (B) | This closes the street until you leave. A square is too wide to block. Blocking lets go of any cart, and towing opens the street. |
| Ring (R) | This doubles the pace of people nearby for eight minutes, and rouses those who haven't set out. Carts ignore it. You can ring again after two minutes. |
| Tow (T) | This hitches a cart that's beside you and is still wanted. It follows you anywhere, and comes loose where it's wanted. |
| Rewind (Z) | This goes back ten minutes. You can also drag the timeline, or go a minute at a time with the comma and the period. Until you set the clock going, you can come forward again. |
| Pause (P), Faster (F) | These stop and hasten the clock. Any order sets it going again, at the usual speed. Once every event has happened, it races to noon. |

### The town and the slip

The clock's smallest step is a *beat*, which is six seconds in the town.

An event happens as soon as everyone and everything that it needs is in its square, with nothing to do first. Nobody knows of a barrier until they come up to it. They then take the shortest way round, and keep to that detour even if the street reopens. Length is counted in paving stones, and a step is one stone.

A claim that "A was before B" is an erratum if either never happened. Of two events in the same beat, neither is before the other, and the slip says to read "just as". When a claim's two events share a minute, their times show seconds, beside that claim and under "What happened".

### The forecast

The times beside the claims, and the timeline under them, show what will happen if you do nothing more but let go of any cart, as soon as you and it have stopped. A claim that would then be true is *on course*. The *counts* under the clock are of your meddles, and of the claims on course.

Whenever that forecast has you let go, the count of claims ends "on course if you let go", except in a demonstration. If every claim is then on course, the marginal note says to let go, in any edition. Neither says so while you're leading the cart to where it's wanted, since it comes loose there. Both do if it would stay hitched, even where letting go would mend no claim.

No note tells you to tow the cart that's hitched. In the Revised Edition and the reprints, while any claim is off course, the note is about one that is.

### Meddles, ticks and stars

- A meddle is a Block, Ring or Tow that's obeyed. Riding, following, letting go and refused orders are free. The count is of the morning as it now stands, so rewinding takes meddles back and coming forward restores them.
- The five editions' pars are 1, 1, 2, 2 and 3. The reprints' are 2, 3, 4 and 5, fifteen of each, in that order.
- A morning of your own that reaches noon with an empty slip earns its edition a *tick*. Your *best* is the fewest meddles with which you've done that. It never gets worse, and at or under par it earns a *star* beside the tick.

### Reprints

The sixth tab lists the reprints, and opening it pauses the morning. Tab or the arrow keys move through the list. A reprint has the Revised Edition's town, cast and nine events, and three to six claims of its own, which are the same for everyone. Left alone, each has at least two errata, and no two get the same set of claims wrong. They follow the Revised Edition in order, and all that this page says of an edition goes for a reprint too.

### Show me

Every edition has a *par morning*, which empties the slip by ordinary orders with exactly par meddles. Fewer may be possible. In a reprint's, each "before" holds by at least a minute, and leaving out any one meddle leaves an erratum. Block, Ring and Tow are each used in at least fifteen reprints, and at least fifteen have a meddle after 10:30.

"Show me", on any noon page of yours, plays the par morning from 9:00 as a *demonstration*, and the caption tells each meddle. You can pause, hasten and rewind it, but give no orders. It changes nothing that's kept unless you take it over. "Back to my morning" returns you to your noon, and so does a reload of that tab, even if you had won. Opening another edition ends it too.

### Take over

You can press "Take over", beside "Back to my morning", at any moment of a demonstration before noon, whether it's running, paused or rewound.

- It pauses the clock where it is, and hands you the bicycle. Nobody moves: a barrier stays up, a cart stays hitched, a ride or a following goes on, and the bell is still ringing if it was.
- The par morning gives no more orders, even after a rewind or a reload. The count goes on from the meddles already made.
- You can rewind as far as 9:00, but can't come forward into a part of the demonstration that you'd rewound before taking over.
- It replaces the morning that you'd left at noon, in that edition alone, and is kept like any other. Your tick and your best stay.

### A morning that earns nothing

A demonstration earns no tick, best or star. Nor does a morning that you took over, while any order of the demonstration's stands in it, even a ride. To make it your own, take over before the first order, or rewind to before that order and go on from there.

In a morning that you took over, the counts under the clock say "earns nothing" for just as long as such an order stands. Rewinding to before it takes that away, and coming forward brings it back. If the slip is empty, the noon page says so above the claims, and offers "Ride it again" and "Show me" but no "On to".

## What the browser keeps

The browser keeps your ticks, your bests, whether the sound is off, and a morning for each edition.

- A morning comes back paused and just as you left it, after a reload or a look at another edition. If you had rewound it, you can still come forward. A reload while the clock runs may lose up to a minute, but never an order.
- A morning that reached noon comes back at noon, with "Read it". Only "Ride it again" and "Take over" discard a morning, and only that edition's.
- A visit opens at the edition last open. If that morning was your own, and was left at noon with an empty slip, it opens at the first edition that isn't ticked, or at the last if they all are.
- A tick from before there were pars has no best until you win again. Looking at the old win doesn't count, but rewinding it and riding to noon does.
- A kept morning that can't be read starts at 9:00, and costs nothing else. If the browser won't save, the page says so, and the mornings last until it's closed or reloaded.
- If two tabs play the same edition, the morning that's kept is the one that was played last.
- A press that changes nothing in your morning isn't playing, and never replaces the kept one. That covers opening an edition, and a rewind or a step forward that leaves a stopped clock where it was. But a move of a few seconds counts, though the clock shows only minutes. So does taking back or restoring an order from that very moment, such as a Ring on the stroke of 9:00.

## The screen

In any window of at least 800 by 600, the six tabs, the whole map, the caption, the buttons, the clock and the counts under it are in view together. That includes "Take over" and "Back to my morning", and the counts at their longest. Those two buttons and all six tabs are in view on a phone too. The noon page's notice that a morning earns nothing needs no scrolling at 800 by 600 or on a phone.

On a phone, a line under the map says that it can be swiped. Where the map is wider than the window, Shift with the left or right arrow scrolls it, and doesn't ride or start the clock. Where it fits, those keys ride as they do without Shift.

Everyone on the map is named, in company too, and no name covers another, there or on the timeline. A name that has had to move has a line to its owner. The two icon buttons show their names under the mouse and on keyboard focus.

### Stray presses

The *dialogs* are the noon page, the list of reprints and How to play.

- When the noon page opens, Enter and Space do nothing until you've tabbed to a button. Escape closes it.
- When it opens by itself, it ignores any click or tap that begins in its first second, however long that's held. The keys work in that second, and closing the page ends it. There's no such wait after "Read it" or "Back to my morning".
- A click, a tap or a drag on the timeline that's under way when a dialog opens or closes does nothing more.
- When a click or tap opens or closes a dialog, even from outside it, another that begins within half a second and 24 pixels of it does nothing. One that's further off counts at once, and two quick presses on Rewind count as two.

## Known limits

- The game has been tried only in Chromium, and touch has only been emulated.
- A pinch on the timeline rewinds, and doesn't zoom.
- The down arrow rides, and doesn't scroll the page.
- One damaged best costs them all, since the whole list then starts afresh. The same goes for the ticks.
- The notice that the browser won't save can cover buttons until it's dismissed.
- Winning Reprint 60 says "History is now correct", even if no other edition is ticked.

## The proofs and tests in detail

The proofs take the story and the streets as given, and don't rule out a crash. The few about when the page records a win, saves, or gives a demonstration's order rely on Stet's experimental model of a page.

Below, the *record* lists the events that have happened, and the *diary* lists the orders that were obeyed, each with its beat.

1. **Events**
   - *Proved:* when an event happens, every person and cart that it needs is standing in its square. They start at home, and move at most a step in a beat. An event happens as soon as they're all there with nothing to do first, and never twice. People never wait for each other in a circle. Only rewinding takes anything out of the record, and it leaves just what had happened by the time that you go back to.
   - *Only tested:* whom each event needs and where, the record's times of arrival and who came last, and that rewinding puts everyone back where they were.
2. **Barriers and routes**
   - *Proved:* Block puts the barrier where the bicycle is, and is refused only in a square or at noon. The barrier stays until you let go, ride off or hitch a cart, and nobody steps onto it. Someone on their way who finds it within three steps ahead turns onto a shortest open route, and waits only if there's none. Otherwise they keep going at exactly their pace, or at twice that for eight minutes after hearing the bell. They stop only before they set out, during an event, or once they've arrived. A cart does the same unless it's being towed, and no person can be towed. A towed cart steps only along a shortest route to the bicycle, or to the square where it's wanted once the bicycle is beside that.
   - *Only tested:* that the stones are evenly spaced, joined as the streets are drawn and all reachable, and that the squares take in just the stones that are drawn inside them.
3. **The errata slip**
   - *Proved:* there's a slip at noon and not before. It has each of the edition's claims that the record contradicts, once, and no other. The fault that it gives for each is true, so it never says to read "after" of a tie. An event on the stroke of noon counts.
   - *Only tested:* the wording of the claims and the corrections, which times show seconds, and that an empty slip gets its stamp.
4. **The count of meddles**
   - *Proved:* it's the number of Blocks, Rings and Tows among the orders that stand. It starts at 0 and goes up by one for each of yours that's obeyed. No other order or refusal changes it, and nor does the running clock.
   - *Only tested:* that rewinding and coming forward leave the right orders standing, and the pars.
5. **Ticks, bests and demonstrations**
   - *Proved:* a demonstration takes no order of yours, and is never handed over to be saved. The diary marks each order that it gives as the demonstration's, and the mark stays when you take over. A tick or a best is recorded only for an empty slip with no marked order, and only for that edition. The new best is the lesser of the old one and the count. Your morning is flagged exactly while a marked order stands, and with an empty slip it counts as a win exactly when it isn't flagged.
   - *Only tested:* that the page shows that flag as "earns nothing", that every win does get its tick and its best, that the marks outlast a reload, that nothing else changes a tick, a best or a kept morning, who gets a star, and the way back to your noon.
6. **Editions and reprints**
   - *Only tested:* that each of the sixty-five is wrong if left alone, and that its par morning makes it true in par. Each of the first five also has a walkthrough that wins. Every condition under "Reprints" and "Show me" is tested on all sixty reprints, and so is that a reprint's par morning still wins with every order nine beats late.
   - *Checked every time:* none of a demonstration's orders is refused.
7. **Taking over**
   - *Proved:* it leaves the clock, the town, the bicycle, the forecast and the count just as they were. The diary keeps just the orders that stood and ends at that beat, so there's nothing to come forward into. After that, no new order is marked as the demonstration's, and neither the running clock nor a rewind adds an order. Playing or rewinding your morning never turns it into a demonstration, and a kept morning never comes back as one.
   - *Only tested:* that the same orders at the same beats give the same events whoever gave them, and that the page gives no order in your name that you didn't ask for, even with a key that was held during the demonstration.
8. **Ring and Tow**
   - *Proved:* the bell hurries just the people in earshot, and no other order changes the townspeople until the next beat. Before noon, Ring is refused only within two minutes of the last ring, and Tow only when no cart that's still wanted is within reach. Otherwise Tow hitches such a cart. A refused order changes nothing.
   - *Only tested:* how far the bell carries and a cart can be reached, that the nearest cart is the one hitched, that it keeps up and where it comes loose, and that a rewind goes back to the right last ring.
9. **Kept mornings**, each of which is a diary that the game plays again
   - *Proved:* each order that's obeyed goes in the diary, and leaves it only when you go on, or take over, from before it. The page asks for a save whenever an order of yours is obeyed, and when you take over. A rewind reports a change just when it changes the beat or the orders that stand. The proofs under 1 to 3 also cover a morning that has come back.
   - *Checked every time:* a morning that comes back has the very diary that was read. If not, it starts at 9:00.
   - *Only tested:* that a save stores the right morning under the right edition, that a press which changes nothing saves no morning, that playing the diary again gives the very morning that you left, and the rest of "What the browser keeps".

Nothing under 1 to 3 is left to a check at run time.

The rest is only tested: riding and steering, the clock's speed, the forecast and when it counts on your letting go, the marginal note, the sounds, which presses are ignored, where names go, and the steps of "Your first morning". Generated games, with rewinds, reloads and taking over, are compared with a plain replay of their orders.

## The code

The code is all in site/src, with each file's tests and styles beside it.

| Part | Files |
|-|-|
| The rules | routes, walker, bicycle, morning, book, forecast, trip for rewinding and taking over, and diary for a morning's orders |
| What the claims about a morning mean | laws |
| The town and its story | town, story, editions, reprints, prose, commentary, and margin for the note |
| What to draw, and where a key leads | staging, signs, lanes, labels, steering, point, and layout for the widths that the styles share |
| The game in play | current for the trip on the page and when it's saved, play for what each action and each beat does, timekeeper, handlebars for the held keys, demonstration, captions, sound, and presses for stray clicks and taps |
| What the browser keeps | kept for the mornings, progress for ticks and bests, and visit for where a visit opens |
| The views | app, masthead, shelf for the list of reprints, honors, stage, controls, chapter, timeline, noon, and art/ |
| The tests with no code beside them | takeover, and three that other tests share: helpers to work the page, walkthroughs to play without it, and meddling for generated orders |

In the code, a `Morning` is the town at one beat, and a `Trip` is the historian's whole visit to it, with its diary. A `Cue` is an order that's planned for a beat, as a par morning's are. What the browser keeps has three older names: "tick" for a beat, "is_cue" for a demonstration's order, and "vindicated" for the ticks.

The spec functions, such as those in laws, and the tests' slow models, such as `relive`, repeat the code on purpose. Don't merge them with what they check.

The reprints are plain data, found by a one-off search that isn't kept. Their orders name stones by number, as kept mornings do, so a change to the map or the paces needs new ones, and reprints.tests will say which.

The page uses Stet's look, icons, dialogs, shortcuts, tooltips and list keys, and a toast for a reprint that can't be saved. It leaves these parts:

- **Tabs** take the arrow keys, which would change the edition when you meant to steer.
- **Zoomable** takes the arrow keys too. On a phone the map scrolls.
- **Toasts** aren't used for the caption, since they go by the real clock, and the caption has to pause and rewind with the morning.
- **Undo** goes a step at a time, and the timeline jumps to any minute.
- **Data table** sorts and filters, and the noon page's lists mean something only in their own order. The reprints are a grid of sixty buttons, which fits a phone's screen, where the table would make a long column of cards.
