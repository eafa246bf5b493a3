# Reviews

## 2027-01-08, at fafe45e

I drove the built page in Chromium, by mouse, keyboard and emulated touch. These were right:

- The ticket's cases 1 to 5, README.md's practice on drift, and 24 stretches at a width of 390 pixels.
- 880 random steps on eight recordings with many ties, negative times and times from 1970. The tiles,
  47 applied suggestions, 245 moves with the switch on or off, Undo, Redo and the CSV after a reload all
  matched a separate model.
- 100,000 spikes of 48 samples. Opening, adding, following, exporting and reloading each took under 5 s.

I also tried some 50 odd texts, odd typed numbers, a changed file, two tabs and a full browser. I didn't
try a text that an earlier version saved.

### Bugs, worst first

To fill the browser for the first two, open "Look-alikes" and cut it into 24 equal stretches. Open "Three
clear voices" and add a neuron. Run this in the console, and then press **Cut equally**, which brings up
"Your changes couldn't be saved on this device."

    localStorage.filler = "x".repeat(5 * 1024 * 1024 - localStorage.sorting.length - 2000)

**1. Once that notice is dismissed, later work is lost with no warning.**

- Input: press **Dismiss** on the notice, which covers part of the timeline. A minute later, open
  "Crowded" and add three neurons. Reload, and open "Crowded".
- Right: the page says that those changes couldn't be saved. The ticket has "the page says when it can't
  save", and README.md says the same.
- Seen: no notice came for any later change, in that recording or another. After the reload, "Crowded"
  had no neurons. Without **Dismiss**, the notice stays up.

**2. If a second tab is used while the browser is full, the first stops saving, however much room is made.**

- Input: with the notice up, open the page in a second tab, and just choose another recording there. In
  the first tab, follow README.md's steps: open "Look-alikes", and delete its neurons.
- Right: "the notice goes, and the changes that were waiting are saved" (README.md). Without the second
  tab, they are.
- Seen: the notice stayed, and neither the deletions nor the waiting changes were saved. Nor was a further
  edit, after I'd freed nearly all 5 MB. A reload lost them all. Making the room in the second tab failed
  too. It also happened with no filler, in a browser that I'd filled by sorting 49 texts.

**3. A heading that gives another unit for the time is often accepted, and the times are read as seconds.**

- Input: paste this with the unit left at Seconds, and add a neuron. Its μ is the Greek letter, U+03BC.

      Time (μs),v1,v2
      100000,5,-50
      100500,5,-50

- Right: it's refused, as it is with the micro sign, U+00B5, which looks the same. README.md says that a
  heading refuses the text if it "ends the time's name with a unit other than the chosen one". Read as
  microseconds, these spikes are a suspicious pair, and "Likely a mixture".
- Seen: it opens, and only says that the heading was skipped. There are 0 pairs, and the export has
  `100000.000000` and `100500.000000`, which are a million times too large.
- These are read as seconds too: `time.ms`, `Time..ms.`, `timeMs`, `time/ms`, `time-ms`, `time_msecs`,
  `time_millisecond`, `time_ns`, `time_min` and `Time (min)`. So are `Time (ms) v1 v2` and
  `Time [ms] v1 v2`, where spaces part the cells.

**4. A Windows file's envelopes don't come back when its text is pasted.**

- Input: open a file that holds `1,5,-50\r\n2,5,-60\r\n`, and add a neuron. Then paste that same text.
- Right: the neuron is there. README.md says that the same text brings its envelopes back, and to "paste
  the same text again" to make room.
- Seen: there are no neurons. They come back if it's opened as a file again.

**5. By touch, a typed voltage is dropped if another handle is tapped next.**

- Input: in the ticket's six spikes, tap A's upper handle, type −192, and tap its lower handle.
- Right: the upper handle goes to −192, as it does with a mouse, or if a tile or a stretch is tapped.
- Seen: it stays at −180, and nothing is said.

### For the owner to decide

I saw each of these. README.md gives the first four as limits.

- **One stray pair turns "Timing can't tell" into "No sign of mixing".** A neuron of 3,265 spikes, none
  within 2.5 ms of another, as from a detector with that dead time, got the green verdict once I added two
  unsorted spikes 0.1 ms apart.
- **Following can join two cells under a green verdict.** Cells of 200 and 140 µV both shrank by 30% at a
  cut. The smaller one's neuron took the larger one's later spikes, and had "No sign of mixing". The only
  warning was about the other neuron.
- **Some headings aren't checked, and a first spike can pass for one.** Milliseconds were read as seconds
  under `# time_ms,waveform`, and under `# time_ms,a,b` after a title. `O.1 5 -5O` was skipped as a heading.
- **A second tab's text replaces the first's, unasked.** The first tab goes on showing its own spikes, but
  **Download its text** there gives the other tab's. README.md's way to make room relies on that download.
- **Other telling headings are ignored.** Times were read as seconds under `sample_index`, `spike_ms` and
  `onset_ms`. Row numbers were read as times under `spike,t0,a,b`, and channels as voltages under
  `time_s,channel,v1,v2`.
- **The paste dialog keeps a file as it was when chosen.** If it's since been changed, **Open** gives the
  old spikes under the same name, until it's chosen again.
- **Add a neuron can wrap just part of one cell.** It took 74% of a lone 250 µV cell whose size varied by
  10%, and half of one that varied by 15%. The rest were unsorted.
