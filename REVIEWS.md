# Reviews

Bugs 1, 2, 3 and 6 have since been mended, and so has "One artifact flattens both plots". `spike_ms` and
`onset_ms` now give their unit. The other findings stand, and README.md gives them as limits.

## 2027-01-08, at fafe45e

I drove the built page in Chromium, by mouse, keyboard and emulated touch. These were right:

- The ticket's cases 1 to 5, README.md's practice on drift, and 24 stretches at a width of 390 pixels.
- 880 random steps on eight recordings with many ties, negative times and times from 1970. The tiles,
  47 applied suggestions, 245 moves with the switch on or off, Undo, Redo and the CSV after a reload all
  matched a separate model.
- 100,000 spikes of 48 samples. Opening, adding, following, exporting and reloading each took under 5 s.

I also tried some 50 odd texts, odd typed numbers, a changed file, two tabs and a full browser. I didn't
try a text that an earlier version saved.

### Bugs, worst first

To fill the browser for the first two, open "Look-alikes" and cut it into 24 equal stretches. Open "Three
clear voices" and add a neuron. Run this in the console, and then press **Cut equally**, which brings up
"Your changes couldn't be saved on this device."

    localStorage.filler = "x".repeat(5 * 1024 * 1024 - localStorage.sorting.length - 2000)

**1. Once that notice is dismissed, later work is lost with no warning.**

- Input: press **Dismiss** on the notice, which covers part of the timeline. A minute later, open
  "Crowded" and add three neurons. Reload, and open "Crowded".
- Right: the page says that those changes couldn't be saved. The ticket has "the page says when it can't
  save", and README.md says the same.
- Seen: no notice came for any later change, in that recording or another. After the reload, "Crowded"
  had no neurons. Without **Dismiss**, the notice stays up.

**2. If a second tab is used while the browser is full, the first stops saving, however much room is made.**

- Input: with the notice up, open the page in a second tab, and just choose another recording there. In
  the first tab, follow README.md's steps: open "Look-alikes", and delete its neurons.
- Right: "the notice goes, and the changes that were waiting are saved" (README.md). Without the second
  tab, they are.
- Seen: the notice stayed, and neither the deletions nor the waiting changes were saved. Nor was a further
  edit, after I'd freed nearly all 5 MB. A reload lost them all. Making the room in the second tab failed
  too. It also happened with no filler, in a browser that I'd filled by sorting 49 texts.

**3. A heading that gives another unit for the time is often accepted, and the times are read as seconds.**

- Input: paste this with the unit left at Seconds, and add a neuron. Its μ is the Greek letter, U+03BC.

      Time (μs),v1,v2
      100000,5,-50
      100500,5,-50

- Right: it's refused, as it is with the micro sign, U+00B5, which looks the same. README.md says that a
  heading refuses the text if it "ends the time's name with a unit other than the chosen one". Read as
  microseconds, these spikes are a suspicious pair, and "Likely a mixture".
- Seen: it opens, and only says that the heading was skipped. There are 0 pairs, and the export has
  `100000.000000` and `100500.000000`, which are a million times too large.
- These are read as seconds too: `time.ms`, `Time..ms.`, `timeMs`, `time/ms`, `time-ms`, `time_msecs`,
  `time_millisecond`, `time_ns`, `time_min` and `Time (min)`. So are `Time (ms) v1 v2` and
  `Time [ms] v1 v2`, where spaces part the cells.

**4. A Windows file's envelopes don't come back when its text is pasted.**

- Input: open a file that holds `1,5,-50\r\n2,5,-60\r\n`, and add a neuron. Then paste that same text.
- Right: the neuron is there. README.md says that the same text brings its envelopes back, and to "paste
  the same text again" to make room.
- Seen: there are no neurons. They come back if it's opened as a file again.

**5. By touch, a typed voltage is dropped if another handle is tapped next.**

- Input: in the ticket's six spikes, tap A's upper handle, type −192, and tap its lower handle.
- Right: the upper handle goes to −192, as it does with a mouse, or if a tile or a stretch is tapped.
- Seen: it stays at −180, and nothing is said.

### For the owner to decide

I saw each of these. README.md gives the first four as limits.

- **One stray pair turns "Timing can't tell" into "No sign of mixing".** A neuron of 3,265 spikes, none
  within 2.5 ms of another, as from a detector with that dead time, got the green verdict once I added two
  unsorted spikes 0.1 ms apart.
- **Following can join two cells under a green verdict.** Cells of 200 and 140 µV both shrank by 30% at a
  cut. The smaller one's neuron took the larger one's later spikes, and had "No sign of mixing". The only
  warning was about the other neuron.
- **Some headings aren't checked, and a first spike can pass for one.** Milliseconds were read as seconds
  under `# time_ms,waveform`, and under `# time_ms,a,b` after a title. `O.1 5 -5O` was skipped as a heading.
- **A second tab's text replaces the first's, unasked.** The first tab goes on showing its own spikes, but
  **Download its text** there gives the other tab's. README.md's way to make room relies on that download.
- **Other telling headings are ignored.** Times were read as seconds under `sample_index`, `spike_ms` and
  `onset_ms`. Row numbers were read as times under `spike,t0,a,b`, and channels as voltages under
  `time_s,channel,v1,v2`.
- **The paste dialog keeps a file as it was when chosen.** If it's since been changed, **Open** gives the
  old spikes under the same name, until it's chosen again.
- **Add a neuron can wrap just part of one cell.** It took 74% of a lone 250 µV cell whose size varied by
  10%, and half of one that varied by 15%. The rest were unsorted.

## 2027-01-08, at 41d40eb

The code hasn't changed since the review above, so its five bugs are still open. I looked elsewhere, in
the released page in Chromium. These were right:

- What five earlier versions saved, from ac60adf to 8e14379, each built and used for real. Every text
  either exported the same CSV, or was refused with a notice and gave its envelopes to the corrected one.
- Blocked storage, no room for the text, and a tab of an older version each brought up the notice. Nothing
  was lost by reloading just after **Open**, or by going Back to a page that another tab had changed.
- 5,000 random steps, with keys pressed in the middle of drags. Nothing panicked, and the tiles always
  added up. At 142 checks they matched the CSV, and a fresh tab had the same tiles and traces.
- 100,000 spikes through the clipboard (14 s to paste, and 19 s to bring up the dialog again), 500,000
  from a file (38 s to add a neuron), and spikes of 20,000 samples.
- Shortcuts behind dialogs, the export's table, a file cut short, the extremes of time and voltage, and
  screens of 320 × 568 and 844 × 390 pixels.

### Bugs, worst first

**6. Times from 1970 with more than six decimals can be rounded the wrong way, which invents pairs.**

- Input: paste these two spikes, which are just 2 ms apart on a 30 kHz clock, and add a neuron.

      1700000000.000033333,5,-50
      1700000000.002033333,5,-50

- Right: 0 pairs and "Timing can't tell", as with `0` in place of `1700000000`. README.md rounds times to
  a microsecond, and a pair has to be "less than the refractory period apart".
- Seen: 1 suspicious pair, "Likely a mixture" and a dead time of 1.999 ms. The export has the first time
  as `1700000000.000034`, where it should end in 33.
- On that clock, one lone cell's 20,000 spikes, none less than 2 ms apart, got 3 pairs and "Likely a
  mixture". The first suggestion was to remove 3,799 of them.

**7. Help opens past its first steps, on a phone or a small laptop.**

- Input: press **Help** in a window of 390 × 844 or 1366 × 700 pixels.
- Right: it begins at "How it works", where a newcomer has to start.
- Seen: it's scrolled to its end, with the title and the beginnings of steps 1 to 4 out of sight. At
  320 × 568, **Export** and **Check the answer** open at their ends too.

**8. A heading is refused if its first letter isn't A to Z.**

- Input: paste `Время,v1,v2` above `1,5,-50` and `2,5,-60`. `Écoulé,v1,v2` does the same.
- Right: it's skipped, as `Zeit,v1,v2` is. README.md skips "one heading, which begins with a letter".
- Seen: "Line 1: “Время” isn't a number."

### For the owner to decide

I saw each of these. README.md gives the first two as limits.

- **Following can hand a silent neuron a new cell, with no warning at all.** A 200 µV cell stopped halfway,
  and one of 180 µV began. One neuron got 857 spikes of the first and 868 of the second, with "No sign of
  mixing". Wrapping every family first doesn't help, as the second isn't in the chosen stretch.
- **Correcting the sample rate hides a text's neurons,** even when its times are in seconds, so that no
  label could change. Nothing says that the old rate would bring them back.
- **Refit can undo a suggestion,** though README.md's step 4 has one follow the other. In "Crowded", add
  two neurons. The first suggestion takes B from 67 pairs to 4, and **Refit** takes it back to 44.
- **Times that can't show pairs properly get no warning.** One clean cell was "Likely a mixture" with its
  times at five significant digits, as MATLAB's `csvwrite` gives them (124 pairs), or starting again in
  each 10 s trial (6,580). With a text given twice over, each spike was a pair with its copy.
- **One artifact flattens both plots.** A single 5 mV spike among 3,000 of 120 and 200 µV squeezed the rest
  into a few pixels. **Hide the rest** only zooms in on a neuron, so not on the unsorted spikes.
- **A heading's unit for the voltages is ignored.** Millivolts under `time_s,v0_mV,…` were read as
  microvolts, since one 3 mV artifact got them past the 2 µV check. Two distinct cells became one neuron.
- **Once the curves meet, the upper handle can't be dragged back up,** since the lower one covers it. It
  takes Undo, the keyboard, or dragging the lower one away first.
- **A file that isn't UTF-8 "couldn't be read as text",** with no hint of why. That's so for UTF-16, and
  for a Windows-1252 file with `µV` in its heading. README.md doesn't mention it.
- **Add a neuron can empty a good one.** In "Three clear voices", the fifth press wraps leftovers so
  loosely that 1,490 of A's 1,506 spikes become ambiguous.
