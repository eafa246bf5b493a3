# Nerve Spike Envelopes

One electrode hears several neurons, and each has its own shape of spike. This page overlays thousands
of spikes, and you sort them by pulling an upper and a lower curve around each family. Those two curves
are a neuron's *envelope*. A neuron can't fire twice in quick succession, so two of its spikes that come
too close are a *suspicious pair*, and evidence of a mixture. The page counts those pairs, suggests
which handle to tighten, and exports each spike's time and label.

## Sort a recording

The page is written in Stet, and has no server. With Node 22.15 or later installed, run this in the
project's folder, and open http://127.0.0.1:8080.

    stet run --watch

1. Press **Paste spikes**, paste this text, and press **Open**. Each line has a spike's time in seconds,
   and then its voltages in microvolts.

       time_s,v1,v2
       0.1,0,-100
       0.101,0,-130
       0.2,0,-100
       0.3,0,-100
       0.301,0,-130
       0.4,0,-100

2. Press **Add a neuron**. Neuron A has 4 spikes and 0 pairs, and the 2 deeper spikes are unsorted.
3. Make a mixture on purpose. Click the lower handle on the right, at 0.03 ms, type -140 in the field
   under the plot, and press Enter. A now has 6 spikes and 2 pairs, and is "Likely a mixture".
4. The first suggestion takes that handle up to −129.9 µV, and "Removes 2 spikes and 2 pairs". Point at
   it to see those spikes in red, and press **Apply**. The verdict becomes "Too few spikes to tell".
5. Press **Export**, and then **Download all**. You get this CSV.

       spike,time_s,label
       1,0.100000,A
       2,0.101000,unsorted
       3,0.200000,A
       4,0.300000,A
       5,0.301000,unsorted
       6,0.400000,A

The menu of recordings has four made-up ones to practice on, and the page first opens on one that has a
mixture. For those, **Check the answer** compares your neurons with the real cells. **Help** lists the
keyboard's shortcuts.

## What you can rely on

The brief's three rules are **proved**, for every recording and every set of curves. The files that are
named here and below are in site/src/rules.

1. **Every spike is counted exactly once,** as one neuron's, as ambiguous or as unsorted (sorting.stet).
2. **A spike that fits two envelopes is always ambiguous.** A neuron only gets a spike that fits its
   envelope and no other (sorting.stet).
3. **Each suggestion says exactly how many spikes and suspicious pairs its neuron would lose,** over the
   whole recording (suggest.stet, tightening.stet).

So is every rule below that's marked *Proved*. The proofs are about calls that return.

These two rules are **checked on every call**.

- A suggestion removes at least one pair, and leaves its neuron at least one spike. That holds because a
  move whose exact figures fail it is dropped (suggest.stet).
- Saved curves are only used if their neurons' letters differ, their cuts are in order, every stretch has
  curves, they don't cross, and they have as many samples as the recording.

Every other rule is **only tested**, and so are these jobs, which the proofs take on trust or leave out.

- The page has to pass the right values to the proved rules, show their answers, download that CSV and
  apply the suggestion that it showed. Tests read back its figures and drawings for recordings that were
  worked out by hand, and use it at random to check that nothing panics.
- The reader has to accept a good text, split it into lines and cells, tell what looks like a heading or a
  comment, and convert and round each number. Tests write out generated spikes and headings in each style.
- The search has to find the best suggestions. On small recordings, tests compare it with trying every
  depth of every handle, and with every way of dropping as many spikes.
- Wrapping a family, following drift, estimating chance and grading are tried on made-up cells.
- Changes have to be timed and saved. Random use of one tab and of two checks that each change is saved or
  warned of, even in a full browser.
- The wording, the shape of a bend, the places of the handles, dragging, the keyboard and Undo have
  ordinary tests.

## Reading a text

You can paste a text, or choose or drop a file. Commas, tabs, semicolons or spaces may part its cells, and
its waveforms have to be lined up already.

- *Proved:* If a text is accepted, each spike's line becomes just one spike, numbered from 1 in the text's
  order. Its first cell is read as the time and the rest as voltages, in the units that you chose. Every
  other line is blank, a comment or the one heading (reading.stet, lines.stet, recording.stet).
- One bad line refuses the whole text. So does having no voltage of 2 µV or more, which suggests the wrong
  unit. You're told of one fault at a time: the spikes' lines come first, then doubtful lines, then the
  heading, and then the voltages' size.
- Voltages are rounded to 0.1 µV, and times to a microsecond, with a half going to the later one. A time
  that's less than 0.0005 µs short of a half counts as one, since scripts write halves that way.
- A time's whole seconds are taken out exactly, in any unit, and only the rest is rounded. So adding the
  same whole number of seconds to every time changes no gap, even for times from 1970.
- The sample rate is any number from 1,000 to 1,000,000, such as 24414.0625, and is used as it's given.
  30000, 30000.0 and 30,000 are the same rate.

### Lines that are skipped

A cell **names the time** if it has "time" anywhere in it, or if its first word is t, ts, s, sec, secs,
seconds, ms, us, sample or samples. That word ends at a space, `_`, `(` or `[`. Letter case and a `#` in
front don't count. So `Timestamp`, `t_ms` and `ms` name the time, but `t.ms` and `msec` don't.

- Blank lines are skipped. So are comments, which begin with `#`, and one heading above the spikes, which
  begins with a letter from A to Z. After `#` and a space, anything is a comment. A notice says when a
  comment or a heading was skipped.
- *Proved:* Unless it begins with `#` and a space, or its first cell names the time, a line of voltages is
  never skipped, whatever stands in place of its time. With the same two exceptions, the only line with as
  many cells as a spike's that can be skipped is the heading (lines.stet, reading.stet).
- So a line that may be a damaged spike is refused. Its first cell may mark a missing value, such as `None`
  or `#N/A`. It may have a number after a first cell that doesn't name the time, as `O.1,5,-50` and
  `msec,0,1` do. Where only spaces part the cells, all the later ones have to be numbers for that, so
  `#Rat 4 day 2` passes. Or it may begin with `#` and be as wide as a spike's, as `#####,#####,#####` can.
- If the first spike's line reads `0,1,2…` or `1,2,3…`, it may only number the columns. The page refuses
  it, and says how to make it clear.

### Headings

- A heading refuses the text if it names the time only in a later column, as `spike,time,…` does, where a
  name with a digit in it doesn't count. It also does if it names the time first, has at least three
  names, and is one name short, as it is above R's row numbers.
- The first name gives a unit if it ends in one, in any letter case, set off by punctuation, a space, or a
  capital after a small letter, as in `time.ms` or `timeMs`. Closing punctuation doesn't count. Where only
  spaces part the cells, a word in brackets belongs to the name before it, as in `Time (ms) v1 v2`.
- The units are s, sec and second; ms, msec and millisecond; us, usec and microsecond, with either mu for
  the u; and sample. Each may be plural. A unit other than the one that you chose refuses the text. So do
  ns, nsec, nanosecond, min, minute and hour, which can't be chosen, so convert those times.
- A heading with more or fewer names than there are columns is a title, and gives no unit. That's not so
  if its first cell names the time, as in `time_ms,waveform` or `Sample rate 30000 Hz`, or is one name
  before a comma, tab or semicolon, as in `Onset (ms),waveform`. But a first cell that ends in an amount,
  as in `Spike times for 30 min, rat 4`, still makes a title. A title is only checked for the time's column
  if commas, tabs or semicolons part it.
- NumPy writes its heading as a comment. So where a text has no heading or title, each comment above the
  first spike is checked as a heading, if it has as many names as a spike has cells, leaving out its `#`.

## Neurons and handles

**Add a neuron** wraps a likely family of unsorted spikes. To pick the family yourself, click a trace or
step to one with **Show a spike**, and press **Wrap spikes like this**. Then drag a handle, move it with
the arrow keys, or press Enter on it to type its voltage, and the counts follow as you go. **Refit** draws
the curves afresh around the spikes that the neuron has. There can be eight neurons, A to H.

- *Proved:* A spike fits an envelope just when it's between the curves at every sample, where touching a
  curve counts as inside (envelope.stet).
- *Proved:* **Wrap spikes like this** draws curves that the spike you picked fits (family.stet).
- *Proved:* A handle goes to the voltage that it's given, or stops at the other curve. Only its own curve
  bends, and only as far as the next handles, so no other handle moves (envelope.stet, plan.stet).
- *Proved:* In the stretch where it's held, moving a handle one way in steps leaves the same curves as
  moving it there at once. Once it has stopped, sending it further changes nothing (envelope.stet).
- *Proved:* Adding, deleting or reshaping a neuron leaves the others' letters, curves and order alone, and
  the cuts and the refractory period too. A new neuron comes last (plan.stet). The others can still gain or
  lose spikes, as its curves move over them.
- The curves can meet, but can't cross.
- A drag is one move from where it began, and Escape abandons it. Each move is one step to undo.

## Timing

A suspicious pair is any two of one neuron's spikes that are less than the *refractory period* apart, so
three in a burst make three pairs, and ambiguous spikes are in none. Each recording has its own period,
which is 2 ms unless you choose another from 0.5 to 5.

- *Proved:* The count of suspicious pairs, and of each bar in the histogram, is what comparing every two of
  the neuron's spikes would give (pairs.stet, evidence.stet).
- *Proved:* The verdict is "Timing can't tell" just when no two of the recording's spikes, whatever their
  labels, are less than the period apart. A neuron that has a suspicious pair never gets "No sign of
  mixing" (evidence.stet).
- Otherwise the verdict compares the pairs with those that as many spikes would make by chance, at a steady
  rate. Up to 5% of that is "A few strays", and more is "Likely a mixture". With no pairs, and under three
  expected, there are "Too few spikes to tell".
- Many detectors see nothing for a while after each spike. Chance counts only the pairs from that *dead
  time* up to the period, and the histogram's "random" line starts there.
- *Proved:* The dead time that's given is the shortest gap between any two spikes (recording.stet).

## Suggestions

- Dropping any spikes removes some pairs. So up to three suggestions are ranked by the share of pairs that
  they remove beyond that, and a move that does no better isn't offered.
- *Proved:* A suggestion names one of its neuron's handles in the chosen stretch, and is counted as a move
  in that stretch alone or in all of them, whichever was asked for (suggest.stet).
- *Proved:* It never gives its neuron a spike, or takes one from another. It's exact about the ambiguous
  spikes that other neurons would gain, and about the pairs that those would make (tightening.stet).

## Drift and stretches

Spikes change size as an electrode moves, so a neuron's band on the timeline slopes out of its curves. You
can then cut the recording into *stretches*. All neurons share the cuts, and each has its own envelope in
every stretch. To practice, open "Drifting electrode".

1. Press **Cut equally**, which makes eight stretches unless you choose another number.
2. Choose stretch 1, and press **Add a neuron** three times.
3. Open **Follow the drift**, and choose **All neurons, later**. From a stretch in the middle, you'd follow
   earlier too.
4. Select each neuron, and see that its band stays between its limits on the timeline. Where it doesn't,
   mend that stretch and follow on from there, or cut shorter stretches.

### Cuts

- To make one cut, type a time with up to six decimals, and press **Cut**. A click on the timeline fills in
  that time, to about a pixel, and cuts nothing.
- *Proved:* A cut is refused just when it's at or before the first spike, after the last, on another cut,
  or beyond 24 stretches. So a stretch may be empty (cuts.stet).
- *Proved:* Equal cuts are evenly spaced from the first spike to the last, rounded down to a microsecond.
  They're refused just when the recording has fewer microseconds than stretches (cuts.stet).
- *Proved:* A spike is sorted by the envelopes of its own stretch, and one that's exactly at a cut is in the
  later stretch. So reshaping curves in one stretch alone changes no label in another (sorting.stet).
- *Proved:* Both sides of a new cut get the curves that were there, so cutting changes no label. Removing a
  cut gives the later side the earlier side's curves, and changes no others (plan.stet, sorting.stet).
- Cutting, removing a cut and following are each one step to undo. Undo and Redo show the stretch that they
  change, if it's just one. If they bring back a cut, they show its later side.

### The chosen stretch

- One stretch is always *chosen*, by its number or by a click on the timeline. Each visit begins in
  stretch 1. The waveforms, the handles, **Refit** and **Show a spike** are for that one alone, and a new
  neuron is learned from its spikes.
- *Proved:* A new neuron has the same curves in every stretch (plan.stet).
- The counts, pairs, verdict, histogram, answer and export cover the whole recording, and so does a
  suggestion's rank. Two spikes on either side of a cut can be a suspicious pair. An uncut recording's
  suggestions name no stretch.
- *Proved:* Where a neuron's pairs are said to be in certain stretches, those are just the ones that have a
  spike of such a pair. So a pair across a cut is in both (pairs.stet).

### Moving in all stretches

A cut recording has the switch **Move in all stretches**. While it's on, a drag, an arrow key, a typed
voltage or a suggestion moves that neuron's same handle in every stretch, even an empty one. Unlike
following again, that builds on the curves that each stretch has. Nothing else takes notice of the switch.

- *Proved:* Each stretch is left just as moving the handle there alone would leave it, by as much as it
  really went in the chosen one. So it stops at that stretch's other curve, and nowhere goes further than
  in the chosen one, or the opposite way (plan.stet).
- Suggestions are then picked and ranked as such moves, and say so. None goes further than its handle can
  in the chosen stretch. The counts and the timeline follow a drag in every stretch.
- The switch is off at the start of each visit, and then stays as you set it, even while an uncut recording
  hides it. Turning it on or off abandons any drag, but changes no curve, and isn't a step to undo.

### Following

Following moves a neuron's curves along with its spikes, through the stretches on one side of the chosen
one, and replaces any curves that you'd set there.

- *Proved:* It changes only the curves of the neurons that you asked for, and only in those stretches. It
  keeps the curves as far apart as they are in the chosen stretch. Where it reports too few spikes, it
  carries them on unmoved (following.stet).
- Where they go is a guess. In each stretch it begins with the curves of the one before, and takes the
  median of the spikes that fit them and no other neuron's. It moves the curves by as much as that differs
  from the chosen stretch's median, and tries again until they settle. Neurons that you didn't ask for are
  tracked too, from the chosen stretch, so that their spikes aren't taken.
- It needs five such spikes in a stretch, and they have to be a quarter of all that fit the curves. Fewer
  are "too few". If the chosen stretch has too few, the middle of its curves stands in for the median.

## The plots

A spike's size is its largest voltage, ignoring the sign. The *usual size* is the least that at least 99% of
the recording's spikes don't exceed.

- *Proved:* A spike is *off the scale* just when it's more than three times the usual size, so no more than
  1% ever are (scale.stet).
- Such an artifact is counted, sorted and exported like any other spike, and the page says how many there
  are. It sets neither plot's voltage axis, nor which sample the timeline begins with. Its dot stops at the
  timeline's edge, and its trace is cut off, except while it's shown, alone or in a pair.
- Both voltage axes take in the selected neuron's curves. **Hide the rest** draws that neuron alone, on its
  own axes.
- A plot shows only as many labels as fit side by side inside its panel. Times are written in full, as in
  the export, so a phone has just a few when they're counted from 1970.

## Exporting

- *Proved:* After its heading, the CSV has just one row for each spike, with its number, its time to the
  microsecond and the label that it's counted under. Each neuron's label is its own letter (labeled.stet,
  units.stet, plan.stet).
- **Download all** and **Copy all** give every row, in order of time, however the table is filtered.

## Saving

- The browser keeps each recording's curves, cuts and refractory period. What earlier versions saved still
  opens, as one stretch if it's from before there were cuts. Saved cuts outside the spikes are dropped.
- It keeps only the last of your own texts, even with two tabs open. Opening another drops that one without
  asking. Opening the same text again, with the same units and rate, brings its curves back.
- **Download its text**, in the menu of recordings, gives the kept text exactly as it was given, even if
  it's now refused. Only a file's byte-order mark is missing.
- A kept text may be refused because the reader has become stricter. The page then does ask before another
  takes its place, even if it has no envelopes. You can use its envelopes, give them up, or cancel, which
  opens nothing and loses nothing. They can only be used for a text that has as many samples. If they
  replace that text's own, Undo brings those back.
- *Proved:* Merging a tab's changes into what's saved gives each recording the later of its two sets of
  curves, and leaves the other recordings' alone (saved.stet).
- If two tabs changed the same recording, the device's clock says which was later, and both then show it.

### If the browser is full

The browser has about 5 MB for the curves of every recording that you've sorted, including texts that you
pasted long ago. Eight neurons of 48 samples in 24 stretches take about a twentieth of that. Saved curves
are never dropped unasked, so a change that doesn't fit waits, until you reload or close the tab. While any
curves or your text are waiting, a bar under the title and reminders in the panels say so, and none of them
can be dismissed. You can make room from any tab.

1. Keep the tab open, and **Export** your labels. If you're sorting your own text, download that too.
2. Open a recording that you've finished with. For one of your own, open the same text again.
3. **Delete** its neurons, or remove its cuts.

Waiting curves are saved as soon as they all fit, and a waiting text with its tab's next change. Then the
warning goes. A waiting text isn't saved over another tab's later one, so its tab goes on warning until you
open a text there again. If you no longer have the old texts, do step 1, and clear this site's data in the
browser's settings. That drops every recording's curves and the kept text, and can't be undone.

## Limits

Stet's pages are experimental, and this one has only been tried in Chromium. It sets no limit on size.
Adding a neuron takes about a second with 20,000 spikes, and took 38 s with 500,000, the most that's been
tried. Following 100,000 through 24 stretches takes under a second.

**The reader can miss a mistake,** so check your units and columns yourself.

- It sees no unit in `timems`, `time_h`, `time_millis` or `sample_index`, or in `Time (in ms) v1 v2` between
  spaces. It takes `time_milli_seconds` for seconds, and ignores any unit for the voltages.
- It doesn't check a commented heading that's a name short, such as `# time_ms,waveform` above two voltages,
  or one in a text that has a title.
- Row numbers are read as times under `spike,t0,a,b`, and channels as voltages under `time_s,channel,v1,v2`.
- A badly damaged first spike, such as `O.1 5 -5O`, can pass for a heading. The notice says that it was
  skipped, but the later spikes' numbers are one lower.
- A heading such as `Время,v1,v2` refuses the text, and so does a file that isn't UTF-8, with no hint why.
- A file is read once, when you choose it, so choose it again if it has changed.

**Wrapping and tightening can go wrong.**

- **Add a neuron** can wrap only part of a cell whose size varies. Once every cell has a neuron, it can wrap
  the leftovers so loosely that a good neuron's spikes become ambiguous.
- A suggestion stops at the last pair that it removes, which can leave a few intruders behind. **Refit** can
  undo a suggestion, and bring its pairs back.
- Moving a handle back can leave the curves wider than they were, where they had met beside it or in another
  stretch. Undo restores them exactly.

**Timing can mislead.**

- It can't tell apart cells that never fire at the same time.
- The dead time may not be the detector's real one. One stray close pair, even of unsorted spikes, hides it,
  so a mixture can still get "No sign of mixing". A lone clean cell looks like one, and gets "Timing can't
  tell".
- Times that are coarse, start again in each trial or are given twice make a clean cell look mixed, with no
  warning.

**Following can go astray.**

- It can't follow a jump that takes a neuron clear of its curves. Cut there, and set them by hand.
- If one cell jumps or drifts to where another was, the two can be swapped or mixed with no warning, even
  under "No sign of mixing". Made-up cells of 200 and 140 µV that both faded by 45% each kept 98% of their
  spikes in eight stretches, but could be mixed up in two.
- A neuron that falls silent can take up with noise, or with a cell that has no neuron of its own, so wrap
  every family first. That doesn't help if the other cell only begins later, and there's no warning.
- A cell that drifts through a silent neuron's curves is ambiguous there. Pull those curves clear by hand.
- It doesn't allow for a family that spreads, or for a stretch that's much longer than the chosen one. Cells
  that come to look alike become ambiguous.

**Saved work can be hard to find.**

- A Windows file's curves come back when it's opened as a file, but not when its text is pasted. A corrected
  sample rate hides a text's curves too, until the old rate is given again.
- Once a second tab has opened another text, **Download its text** gives that one in the first tab too.

**The screen has some rough edges.**

- Artifacts still flatten the plots if they're over 1% of the spikes, or if there are fewer than 100 spikes.
- Where the curves meet, the lower handle covers the upper. Drag it away first, or use the keyboard or Undo.
- By touch, a typed voltage is dropped if another handle is tapped next.
- On a small screen, Help and other long dialogs open scrolled to their ends.

## The code

    stet test       # needs Chromium too, and takes several minutes
    stet prove
    stet release    # writes the site to site/dist

In site/src, rules/ and drawing/ are plain functions, state/ has what the page remembers, and views/ has the
markup. The page tests are beside app.stet, in a file for each subject, and share the steps in helpers/. A
spec function or a test's slow model stays apart from the code that it checks, however alike they look.

The page uses Stet's look, data_table, undo, uploads, icons, dialog, menus, shortcuts, tabs, toasts and
tooltips. It leaves out two parts that might have fitted.

- extra/zoomable scales a whole picture and pans on a drag, which would blur the traces and compete with the
  handles. **Hide the rest** does that job instead.
- extra/panes keeps its panes side by side, and these columns have to stack on a phone.
