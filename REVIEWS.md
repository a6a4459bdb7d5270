# Reviews

## 2027-01-09, of d6dc452
One small bug was found. No drop, mark or Undo step was lost in anything that was tried.

**What was tried**
- The built page in Chromium, with a GPU that's drawn in software where one was needed. 460 random strokes, layouts, choices, Undos and Redos with the survey open, against a separate model of idle links. The counts always added up, each chosen entry kept its promise, and Undo brought back the earlier counts and rhythm.
- Enter held on a layout and on Surprise, Help opened in a stroke, letting go off the plate, two buttons, two fingers, two tabs, a phone's screen, a missing worker script, a full storage, and eleven odd or damaged saves.
- A tile of 61,000 marks, which didn't slow the frames, and came back after Surprise and Undo.
- The rules alone, on 600 Surprises and 600 scribbled drawings, each at four spacings and with its links in two orders. None locked up, and no drop stood for a minute at the head of a link whose oil was moving.
- The rhythm's name against a much longer run, in about 600 cases. They disagreed once, on a regular stretch within a longer pattern, which the owner has accepted. Ten more couldn't be judged, since a drop was still on its way.

### Bug: rubbing out an idle link can change a trial, since the order of drawing matters
**Input.** Run this in the page's console, and reload. It's a tangle of 149 working links at 0.22 s, and one stray link, 12-13, in the plate's top right corner.

```js
const links = [
  ["plain", "12-13 8-9-10-11-25-39-40 30-43-56-69-82-81 31-45-59 32-33-34-35-36-37-51-65 51-64-77-90-103-116-129-115-101-87-100 77-91-105-119-106-93-79 93-94 111-112-113 141-142-143 168-155-169 154-168-167-154"],
  ["wide", "55-56 58-59 69-83-97-111 85-99-113-127-114-101 141-127-128-129-143-157-170-156"],
  ["narrow", "1-15-16-17 18-5-19-33 56-57-58 75-62-49-36-50-64-78-92-106-105-104 103-102-115-128 141-155-156"],
  ["pinched", "3-17 4-5 16-30-44-58 19-32 59-72-85 65-79 75-89-103 100-113 104-117-130-143-156 106-120-134"],
  ["hair", "1-2-3-4-18-19-20-21-34-47-33 2-16 8-21-22-23-24-25 59-73-87 69-68-54-55-68-81 75-61-47-60-73-86-85 103-104 134-133-132-131-144-157-156 17-18-32-31-30-17 134-147-148-134"],
  ["plain", "156-169"],
]
const widths = links.flatMap(([width, paths]) => paths.split(" ").flatMap(path => {
  const pegs = path.split("-").map(Number)
  return pegs.slice(1).map((peg, i) => [{ first: Math.min(peg, pegs[i]), second: Math.max(peg, pegs[i]) }, width])
}))
localStorage.drawing = JSON.stringify({ widths, feed: { spacing: 13, glazes: 3 }, wanders: false })
```

1. Open the survey. It says "0.22 s: Too few drops to tell", and choosing that gives 417 = 126 + 291. A reload gives the same again.
2. Erase the stray link. The entry is kept, as it should be.
3. Have it surveyed afresh. Either reload, or pinch the link that leaves the inlet and undo that.

**The right answer** is the entry and the counts of step 1. The working links, their widths and the spacing are the same, and a trial is a fresh chip with just those. README.md says that idle links make no difference to a run, and the ticket keeps the survey because it would fill "with just the same entries".

**What it did.** It says "0.22 s: No repeat in sight", and choosing that gives 413 = 131 + 282, with another tile. So the entry that was kept in step 2 isn't the one that a survey of that plate gives.

**How often.** With the same links drawn in another order, the tile differed in 43 of the 2,400 scribbled runs, and in none of the 2,400 Surprises. It's nearly always just the tile and the counts. This is the only case found where an entry's words differ too.

### For the owner to decide
README.md names each of these, and each was seen.
- **Should the page say when a save is refused?** With the browser's storage full, a stroke is drawn as usual, with no warning, and is gone after a reload.
- **Should a dial in an old tab save that tab's channels too?** Open two tabs, draw on Loop in the second, and press Wander in the first. The second then reloads as Delta, and its drawing is gone for good. That follows your rule that the tab changed last wins.
- **Should the page show something while a large drawing has its head start?** It has no controls until that's over. All 475 links at 1.20 s took 3.6 s here, but it isn't the worst case: without the six links at the upper and lower outlets, it took 8 s.

## 2027-01-09, a second review, of cd9c30a
Two small bugs were found, and neither loses a drop, a mark or an Undo step. This review looked where the first didn't: at the browser's settings and mishaps, at edits while the oil runs, and at very long branches.

**What was tried**
- The built page in Chromium, with a GPU that's drawn in software where one was needed. Leaving by a link and coming Back, with and without the browser's cache of pages. A crash of the GPU's process, a canvas 8,192 pixels wide, storage that's forbidden, and high contrast.
- The keys with a dial in focus or held, with Help open, with Caps Lock, and as a Russian or French keyboard sends them. Opening or closing the survey 100 times left no pile of workers.
- 24 sizes of window, from 320 by 256 to 3840 by 2000, with the survey open and closed. Every control could be reached, if need be by scrolling. A stroke on a scrolled page landed in the right place.
- The rules alone, on 100,000 Surprises, which all had a fork, a way out and no idle link. Also 18,000 random strokes on 300 running chips: the counts always added up, and with a way out the pump never waited longer than 8.3 s. 60 of those drawings gave the same counts, rhythm and notice in the browser as in a native build.
- A short pinched branch against a long winding one, in 348 runs of 4,000 beats. No true repeat was missed. In 24, the page ended by naming a regular stretch within a longer pattern, which the owner has accepted.

### Bug: in high contrast, the chart shows "no repeat" and "unfinished" alike, as nothing
**Input.** Turn on forced colors, as a contrast theme in Windows does. Here it was Chromium's emulation of `forced-colors: active`. Press Loop, open the survey, and look at it while it's about half full.

**The right answer** is a zigzag at 0.42 s and a dot at 1.00 s, as README.md says. The survey's ticket asks that the kinds of entry "can be told apart at a glance, and not by color alone".

**What it did.** Both are the same empty box. Repeats lose their beads and stems, and are bare numbers, apart from the dial's own. The legend has no sign beside Short, Long, No repeat or Unfinished.

### Bug: an idle link at an unused outlet changes the chip that a reload opens on
**Input.** Open the page paused, with nothing saved.

1. Press Loop, set the spacing to 0.20 s, and reload. It says "Repeats every 55 drops", and 511 = 62 + 449.
2. Draw one level link to the left from the upper outlet. It touches no other link, so it's idle. Reload.

**The right answer** is the rhythm and the counts of step 1. README.md says that idle links make no difference, apart from the order of drawing. It says that the head start is shorter with more than one outlet, but oil still reaches just one.

**What it did.** It says "No repeat in sight", and 304 = 62 + 242, and the rows are 24 drops long in place of 55. Erasing the link and reloading gives step 1 again. At Loop's own 0.43 s the rhythm is the same, but it opens on 400 drops in place of 700, and a third of the tile is bare. The survey isn't affected.

### For the owner to decide
- **Should a stroke end when the mouse moves with no button down?** If the page never hears the release, the tool goes on working. With Erase, a press on bare glass and then a mere hover along Loop's top rubbed out links and blotted two drops. Undo brought back the links, and the blots stayed. It isn't counted as a bug, since the release was left out by a script. A context menu that opens during a press may do the same, but that couldn't be tried here.
