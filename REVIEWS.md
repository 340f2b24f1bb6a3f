# Reviews

## 8 January 2027, at b82c12b

I read the rules, the state and the views that show results, and played the built site in Chromium,
by mouse, keys and emulated touch, from 360 to 1280 pixels wide. I tried:

- reloads while studying, racing and sweeping, and after a catch; two tabs; the help's link; Back and Forward;
- 14 odd links, 8 kinds of nonsense in storage, and storage that's full or refused;
- double clicks and taps, Caps Lock, and dialogs in a race;
- the proved rules, read from the page, on all 200 reefs of 25 voyages on both seas, including 0, −1 and the largest and smallest numbers. Each time, one blank tile was under the plumb line and within the sign's dates. It was the rising, and at least two nights from every past date.

I didn't listen to the sound, or try another browser or a real phone.

### Bugs, worst first

**1. Back can rewind the tab's voyage, and lose its buckets.**

- Input: open `?voyage=7`, park on 21 October, and sail on. Visit another site in that tab, and then open `?voyage=7` again, which rightly carries on at Plum Shoals. Park on 27 November, and sail on to Kettle Bank, with 9 buckets. Press Back twice, and reload.
- Right answer: Kettle Bank, with 9 buckets. The tab never went to another voyage. The ticket says that reefs "already left behind keep their results", and README.md that the address of the kept voyage gives "that voyage, where it was". The same steps do give Kettle Bank if Chromium is stopped from holding the earlier page in memory.
- What it did: Plum Shoals, with 5 buckets and no warning, both before the reload and after it. Opening the link again gave the same. Plum Shoals can now be played a second time, with its answer known.
- It gives the plumb line back too. Open `?voyage=7&sea=open`, and then `?voyage=7&sea=open&from=chat` in the same tab. Lower the line, press Back, and reload. "Lower the plumb line" is enabled again, for the same reefs.

**2. With storage full or refused, Mute brings up a warning that covers the game.** This is minor, since it can be dismissed.

- Input: fill the site's local and session storage, open `?voyage=7` at 1280 by 800, and press Mute. Launch, and click 21 October.
- Right answer: the canoe parks, as it does if Mute wasn't pressed. README.md says that if the browser won't keep anything, "the game plays without a word about it".
- What it did: "Your changes couldn't be saved on this device" appeared, and was still there 20 seconds later. It covered 42 of next year's tiles, including the rising's, and the click parked nothing while the clock ran. At 390 by 844 it covers "Launch the canoes".

**3. After a reload, the lagoon can drift at Jellyfish Sound.** This gives nothing away.

- Input: reach Jellyfish Sound on `?voyage=1&sea=open`, point at the first mark, 25 March of year 1, and reload.
- Right answer: the lagoon stays on one night. README.md says "The lagoon doesn't drift here."
- What it did: it moved on by itself, from 24 February to 5 March in a second. Voyages 2 and 4 drift too.

### For the owner to decide

I saw each of these, and none breaks a stated rule. The first two are among README.md's limits.

- **A stray reload undoes the fold, even in a race, while the clock runs on.** It also undoes the fold that the voyage's one plumb line was spent on. At Bare Passage the sign then says "Without the voyage's one plumb line, nothing will say when they do", though it has been lowered there.
- **Quick reloads hold a race's clock, and Rufus.** After 20 seconds of reloading every 0.8 seconds, the clock still said 20, and he hadn't parked.
- **A reload can change whose canoe a tap moves.** With both friends parked, the sign said Taro before it and Mango after it, so Taro's next tap would move Mango.
- **Changing seas and back, before the first launch, restarts Rufus's study** of the same reef. The limits say this only of changing rival.
- **On a phone, a slow second tap on "Sail on" can spend the plumb line or launch the race,** since those buttons take its place. That happened with about half a second between taps. Quicker ones were ignored.

## 8 January 2027, at 30d4425

A second look at the same code, where the review above didn't go. I didn't try its three bugs again.
I played the built site in Chromium, and reached the later reefs by writing a save. I tried:

- screens from 320 by 200 to 1366 by 620, phones on their side, turning one in a race, zoom and large type;
- dark mode, high contrast and reduced motion, with each dialog;
- a pen, broad fingertips on the tiles beside the edge, and dropping an anchor while a friend tows;
- held keys, modifiers, keys after the focused button is disabled, and closing dialogs by Escape, the backdrop and Back;
- the real speaker, by measuring its output. It didn't clip, played nothing before a press, and obeyed Mute from another tab;
- nonsense in the saved mute setting, the help's link in a background tab, and a processor six times slower, where a 20-second race took 22.5;
- two rules that are only tested, on voyages 0 to 2999. No open-sea reef needed a spare, and − always reached the jellyfish's width.

I found no wrong score, date or reef. Touch and high contrast were emulated, and I tried no other
browser or screen reader.

### Bugs, worst first

**1. On a small phone on its side, the wall fills the screen, and the voyage can't go on.**

- Input: open `?voyage=7` on a touch screen whose page is 802 by 293. Flick down to "Launch the canoes", tap it, and tap 21 October. After the catch, try to scroll to "Sail on to Plum Shoals".
- Right answer: a finger can reach the sign. It has the dates, the anchors, the result and the only way to the next reef.
- What it did: the launch scrolled the wall over the whole screen. No swipe then moved the page, up or down, from the middle or either margin. Nor did two fingers, and a reload came back to the same place. "Sail on" stayed 114 pixels below the screen until the phone was turned upright.
- It's stuck at heights of 280 to 305 pixels. From 310, a swipe from the strip under the wall gets out. A browser whose bars slide away may leave that strip, which I couldn't try.

**2. In dark high contrast, the list's chosen rising can't be read.** This is minor, since the lagoon gives its date too.

- Input: with `forced-colors: active` and a dark scheme, open `?voyage=7`, and click Year 2 in the list.
- Right answer: the line still reads "Year 2" and "23 October".
- What it did: both were white on cream. The "brass edge" that the sign says to drag isn't drawn in this mode either, though its knob is.

### For the owner to decide

I saw each of these, and none breaks a stated rule. The last three are among README.md's limits.

- **One friend can switch off the other's keys.** While Shift, Ctrl or Alt is held, Taro's arrows and L do nothing, and the clock runs on. One press of Tab, which is near W A S D, makes his right arrow refold the wall instead of paddling.
- **On a phone, the edge's knob can take a tap that's meant for a mark.** At 390 by 844, that's so for one mark at Jellyfish Sound as it opens, on voyages 9 and 23 of the first 40. A tap just to its left examines it.
- **Another voyage's link ends this one without asking,** though the toolbar asks first. With 5 buckets on `?voyage=7`, open `?voyage=8` and then `?voyage=7` again. It's Home Lagoon, with none.
- **A dialog stops Rufus's study too, with most of the wall in view.** After 17 seconds behind "Start a new voyage?" at Squall Reach, he was still copying the last date. The limit speaks only of a race.
- **Rough false columns are common,** on 1,948 of those voyages' 12,000 calm reefs. Voyage 9's Plum Shoals has one at 25.4 nights, where nothing says that they line up.
