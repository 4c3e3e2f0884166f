# As Written in Chapter Three

A historian has cycled back to Nether Tarrying on the 3rd of June, 1687, and found that her book is wrong. It's too late to change the book, so you change the morning. At noon the page prints what happened beside what she wrote, with an errata slip. There are five editions of the chapter to make true, and a morning takes two minutes.

It's a web page written in Stet, whose pages are experimental. It has been tried only in Chromium.

    stet run --watch    # serves it at http://127.0.0.1:8080, and needs Node 22.15 or later
    stet prove          # proves the claims
    stet test           # runs the tests, some of them in Chromium
    stet release        # writes the site to site/dist

## How to play

| To | Do this |
|-|-|
| Ride | Click a street, or hold the arrow keys or W, A, S and D. Click someone, or their name on the timeline, to follow them. |
| Block (B) | Closes the street until you leave. A square is too wide to block. |
| Ring (R) | Doubles the pace of people nearby for eight minutes, and rouses those who haven't set out. Carts ignore it. |
| Tow (T) | Hitches a cart that's beside you. It follows you anywhere, and comes loose where it's wanted. |
| Rewind (Z) | Goes back ten minutes. You can also drag the timeline. |
| Pause (P), Faster (F) | Any order sets the clock going again, at the usual speed. |

The times beside the claims, and the timeline under them, show what will happen if you do nothing more but let go of any cart. The browser remembers which editions you've made true and whether the sound is off, but not a morning in progress.

## The rules, and what's proved

The proofs cover calls that return. They say nothing of a panic, or of what the page draws.

1. **No event happens before the people and things it needs have arrived.** It's proved that whenever an event enters the record, every person and cart that it needs is standing in its square, and that a morning never alters what it has recorded. (Rewinding swaps in an earlier morning.) That an event does happen as soon as they're all there is only tested.
2. **Blocked townspeople choose the shortest route still open to them.** It's proved that someone who finds the barrier within three steps ahead turns onto a route that no open route is shorter than, and waits only if there's none. It's also proved that they otherwise keep to their route, a step at a time, and never step onto the barrier. Length is counted in paving stones. That the stones are evenly spaced, that Block puts the barrier where the bicycle is, and that people keep walking at their pace are only tested.
3. **The errata slip lists exactly the claims that the recorded order of events contradicts.** It's proved, for any claims and any order, that the list has each contradicted claim once and no other, and that the fault it gives for each is true. Its wording, and that the page hands it the morning's record, are only tested.

The rest is only tested: the bell, towing, steering, rewinding, the forecast, saved progress and what the page shows. Each edition has a test that it's wrong if left alone, and a walkthrough that makes it true. No test listens to the sound.

Where the brief was silent, these were chosen:

- "A was before B" says that both happened by noon, so keeping B from happening doesn't make it true.
- Nobody knows of a barrier until they come up to it. Once they've turned, they keep to the detour even if you ride off.
- Events that fall in the same tick, a tenth of a minute, are recorded in the order of the table in story.stet.

## The code

It's all in site/src, with each file's tests and styles beside it.

| Part | Files |
|-|-|
| The rules | routes, walker, bicycle, morning, book, and trip for the forecast and rewinding |
| The town and its story | town, story, editions, prose, commentary |
| What to draw, and where a key leads | staging, lanes, steering, point |
| The page's state | play, progress, sound |
| The views | app, masthead, stage, controls, chapter, timeline, noon, and art/ |

The page uses Stet's look, icons, dialogs and shortcuts. It leaves these parts:

- **Tabs** take the arrow keys, which would change the edition when you meant to steer.
- **Zoomable** takes the arrow keys too. On a phone the map scrolls.
- **Toasts** go by the real clock, and the caption has to pause and rewind with the morning.
- **Undo** goes a step at a time, and the timeline jumps to any minute.
- **Data table** sorts and filters, and the noon page's lists mean something only in their own order.
- **Tooltips** would serve just the two icon buttons, which have a `title`.
