# Reviews

## 8 January 2027, at b82c12b

I read the rules, the state and the views that show results, and played the built site in Chromium,
by mouse, keys and emulated touch, from 360 to 1280 pixels wide. I tried:

- reloads while studying, racing and sweeping, and after a catch; two tabs; the help's link; Back and Forward;
- 14 odd links, 8 kinds of nonsense in storage, and storage that's full or refused;
- double clicks and taps, Caps Lock, and dialogs in a race;
- the proved rules, read from the page, on all 200 reefs of 25 voyages on both seas, including 0, −1 and the largest and smallest numbers. Each time, one blank tile was under the plumb line and within the sign's dates. It was the rising, and at least two nights from every past date.

I didn't listen to the sound, or try another browser or a real phone.

### Bugs, worst first

**1. Back can rewind the tab's voyage, and lose its buckets.**

- Input: open `?voyage=7`, park on 21 October, and sail on. Visit another site in that tab, and then open `?voyage=7` again, which rightly carries on at Plum Shoals. Park on 27 November, and sail on to Kettle Bank, with 9 buckets. Press Back twice, and reload.
- Right answer: Kettle Bank, with 9 buckets. The tab never went to another voyage. The ticket says that reefs "already left behind keep their results", and README.md that the address of the kept voyage gives "that voyage, where it was". The same steps do give Kettle Bank if Chromium is stopped from holding the earlier page in memory.
- What it did: Plum Shoals, with 5 buckets and no warning, both before the reload and after it. Opening the link again gave the same. Plum Shoals can now be played a second time, with its answer known.
- It gives the plumb line back too. Open `?voyage=7&sea=open`, and then `?voyage=7&sea=open&from=chat` in the same tab. Lower the line, press Back, and reload. "Lower the plumb line" is enabled again, for the same reefs.

**2. With storage full or refused, Mute brings up a warning that covers the game.** This is minor, since it can be dismissed.

- Input: fill the site's local and session storage, open `?voyage=7` at 1280 by 800, and press Mute. Launch, and click 21 October.
- Right answer: the canoe parks, as it does if Mute wasn't pressed. README.md says that if the browser won't keep anything, "the game plays without a word about it".
- What it did: "Your changes couldn't be saved on this device" appeared, and was still there 20 seconds later. It covered 42 of next year's tiles, including the rising's, and the click parked nothing while the clock ran. At 390 by 844 it covers "Launch the canoes".

**3. After a reload, the lagoon can drift at Jellyfish Sound.** This gives nothing away.

- Input: reach Jellyfish Sound on `?voyage=1&sea=open`, point at the first mark, 25 March of year 1, and reload.
- Right answer: the lagoon stays on one night. README.md says "The lagoon doesn't drift here."
- What it did: it moved on by itself, from 24 February to 5 March in a second. Voyages 2 and 4 drift too.

### For the owner to decide

I saw each of these, and none breaks a stated rule. The first two are among README.md's limits.

- **A stray reload undoes the fold, even in a race, while the clock runs on.** It also undoes the fold that the voyage's one plumb line was spent on. At Bare Passage the sign then says "Without the voyage's one plumb line, nothing will say when they do", though it has been lowered there.
- **Quick reloads hold a race's clock, and Rufus.** After 20 seconds of reloading every 0.8 seconds, the clock still said 20, and he hadn't parked.
- **A reload can change whose canoe a tap moves.** With both friends parked, the sign said Taro before it and Mango after it, so Taro's next tap would move Mango.
- **Changing seas and back, before the first launch, restarts Rufus's study** of the same reef. The limits say this only of changing rival.
- **On a phone, a slow second tap on "Sail on" can spend the plumb line or launch the race,** since those buttons take its place. That happened with about half a second between taps. Quicker ones were ignored.
