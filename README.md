# Nerve Spike Envelopes

One electrode hears several neurons, each with its own shape of spike. This page overlays thousands
of spikes, and you sort them by pulling an upper and a lower curve around each family. A neuron
can't fire twice in quick succession, so pairs of spikes that do are evidence of a mixture.

It's written in Stet, and has no server. Stet's pages are experimental, and this one has only been
tried in Chromium.

    stet run --watch    # serves it on this computer, at port 8080
    stet test           # needs Node 22.15 or later, and Chromium
    stet prove
    stet release        # writes the site to site/dist

## Using it

1. Choose one of four made-up recordings, or paste or drop your own. Give each spike a line, with
   its time and then its voltages.
2. Press **Add a neuron**. Or click a trace, or step to one with **Show a spike**, and press **Wrap
   spikes like this**.
3. Drag the handles, move them with the arrow keys, or press Enter on one to type its voltage. The
   counts follow as you go.
4. Read the timing. If there are suspicious pairs, point at a suggestion to see the spikes that it
   would remove, and apply it. **Refit** then draws the curves afresh around what's left.
5. **Export** a CSV of `spike,time_s,label`. On a made-up recording, **Check the answer** compares
   your neurons with the real cells.

The page opens on a mixture, so you can begin at step 4.

### If the electrode drifts

Spikes change size as the electrode moves, so a neuron's band on the timeline slopes out of its curves.
To practice, open "Drifting electrode".

1. Press **Cut equally**, which makes eight stretches unless you choose another number. Or pick a time
   on the timeline, or type one, and press **Cut**.
2. Choose a stretch by its number or on the timeline, and get it right as above. For the practice,
   that's stretch 1, and three presses of **Add a neuron**.
3. Open **Follow the drift**, and choose **All neurons, later**. From a stretch in the middle, follow
   earlier too.
4. Select each neuron, and see that its band stays between its limits on the timeline. Where it
   doesn't, mend that stretch and follow on from there, or cut shorter stretches.
5. To move a handle by the same amount in every stretch, turn on **Move in all stretches** first. Unlike
   following again, that builds on the curves that each stretch has.

### If there are artifacts

A spike's size is its largest voltage, ignoring the sign. The usual size is the least that at least 99% of
the recording's spikes don't exceed, and a spike of more than three times that is off the scale.

- It sets neither plot's voltage axis, nor which sample the timeline begins with. Its trace is cut off at
  the waveforms' edge, and its dot stops at the timeline's. The page says how many the recording has.
- While it's shown, alone or in a pair, the waveforms make room for it. Both axes still take in the
  selected neuron's curves.
- It's counted, sorted and exported like any other.
- At most 1% of the spikes can be off the scale. So artifacts still flatten the plots if there are more of
  them than that, or fewer than 100 spikes.

### If the page can't save

The browser has about 5 MB for the curves of all the recordings that you've sorted, including texts that
you pasted long ago. Eight neurons of 48 samples in 24 stretches take about a twentieth of that. Saved
curves are never dropped unasked, so when it's full, the page says that your changes couldn't be saved.
It says so for as long as any curves or your own text are waiting, in a bar under its title and again in
the panels below, none of which can be dismissed. Waiting changes last until you reload or close the tab.
To make room:

1. Keep the tab open, and **Export** your labels. If you're sorting your own spikes, choose **Download
   its text** in the menu of recordings too, since opening another text drops that one.
2. Open a recording that you've finished with. For one of your own, paste the same text again, with the
   same units and rate.
3. **Delete** its neurons. Removing its cuts frees room too. Once there's enough, the warning goes, and
   the changes that were waiting are saved.

If you no longer have those texts, clear this site's data in the browser's settings. That drops every
recording's curves and the kept text, and can't be undone, so do step 1 first.

Any tab can make the room. Waiting curves are saved as soon as they all fit, and a waiting text with its
tab's next change. What other tabs have saved is kept. If two tabs changed the same recording, the later
change wins, by the device's clock, and both tabs then show it. Only one text is kept, so a waiting one
isn't saved over another tab's later one. Its tab goes on warning until you open a text there again.

## Its rules

These are proved, for every recording and every set of cuts and envelopes. An envelope is a neuron's two
curves in one stretch. Where a rule leaves a neuron's curves alone, it can still gain or lose spikes, as
another's curves move over them. The files are in site/src/rules.

- **If a text is accepted, each spike's line becomes just one spike,** numbered in the text's order. Its
  first cell is read as the time and the rest as voltages, in the units that you chose. Every other line
  is blank, a comment or the one heading (reading.stet, lines.stet, recording.stet).
- A line of voltages is never skipped, whatever stands in place of its time, unless it begins with
  `#` and a space, or its first cell names the time (lines.stet).
- Those two exceptions aside, the only line with as many cells as a spike's that can be skipped is the
  heading. A badly damaged first spike can pass for that (reading.stet).
- A spike fits an envelope just when it's between the curves at every sample (envelope.stet).
- **Every spike is counted exactly once,** by the envelopes of its own stretch, as one neuron's, as
  ambiguous or as unsorted. A spike exactly at a cut is in the later stretch (sorting.stet, cuts.stet).
- **A spike that fits two of those envelopes is always ambiguous.** A neuron only gets a spike that fits
  its envelope there and no other (sorting.stet).
- **Making a cut changes no spike's label,** and nor does cutting into equal stretches. Removing a cut
  gives the later side the earlier side's curves, and changes no others (plan.stet, sorting.stet).
- **Reshaping curves in one stretch alone changes no label in another** (plan.stet, sorting.stet).
- **A move in all stretches leaves each one just as moving that handle there alone would,** by as much
  as it really went in the chosen one. No other neuron's curves change. In no stretch does the handle go
  further than that or the opposite way, and no other handle moves (plan.stet).
- A cut is refused just when it's at or before the first spike, after the last, on another cut, or beyond
  24 stretches. Equal cuts are evenly spaced from the first spike to the last, rounded down to a
  microsecond (cuts.stet).
- Following changes only the curves of the neurons that you asked for, and only in the stretches that it
  goes through. It keeps the curves as far apart as they are in the chosen stretch. Where it reports too
  few spikes, it carries them on unmoved (following.stet).
- **The CSV has just one row for each spike** after its heading, with the spike's number, its time to
  the microsecond and the label that it's counted under. Each neuron's label is its own letter
  (labeled.stet, units.stet, plan.stet).
- The count of suspicious pairs, and of each bar in the histogram, is what comparing every two of the
  neuron's spikes would give (pairs.stet, evidence.stet).
- **The verdict is "Timing can't tell" just when no two of the recording's spikes are less than the
  refractory period apart.** One such pair anywhere, even of unsorted spikes, is enough to allow "No sign
  of mixing". A neuron that has a suspicious pair never gets that (evidence.stet).
- The dead time that's given is the shortest gap between any two of the recording's spikes, which may not
  be the detector's real one (recording.stet).
- A handle goes to the voltage that it's given, or stops at the other curve. Only its own curve bends,
  and only as far as the next handles, so no other handle moves (envelope.stet, handle.stet, plan.stet).
- In the chosen stretch, moving a handle one way in steps leaves the same curves as moving it there at
  once. Once it has stopped, sending it further changes nothing (envelope.stet).
- **Wrap spikes like this** draws curves that the chosen spike fits. If it fits another neuron's too, it's
  ambiguous (family.stet).
- Adding, deleting or reshaping a neuron leaves the others' letters, envelopes and order alone, and
  the cuts and the refractory period too. A new neuron has the same curves in every stretch (plan.stet).
- **Each suggestion says exactly how many spikes and suspicious pairs its neuron would lose,** over the
  whole recording. It's as exact about the ambiguous spikes that other neurons would gain, and the pairs
  that those would make (suggest.stet, tightening.stet).
- A suggestion names one of its neuron's handles in the chosen stretch. It's counted as a move in that
  stretch alone or in all of them, whichever was asked for (suggest.stet).
- A suggestion never gives its neuron a spike, or takes one from another neuron (tightening.stet).
- Where a neuron's suspicious pairs are said to be in certain stretches, those are just the ones that
  have a spike of such a pair (pairs.stet).
- A spike is off the scale just when it's more than three times the usual size, so no more than 1% ever
  are (scale.stet).
- Merging a tab's changes into what's saved gives each recording the later of its two sets of curves, and
  leaves the other recordings' alone (state/shelf.stet). Timing the changes and saving are only tested.

These are checked on every call.

- A suggestion removes at least one pair, and leaves its neuron at least one spike. That's proved,
  but only because a move whose exact figures fail it is dropped (suggest.stet).
- A saved plan is only used if its letters differ, its cuts are in order, every stretch has curves, they
  don't cross, and they have as many samples as the recording.

The proofs stop at these, which are only tested.

- That the page passes the right values to those rules, shows their answers, draws those handles,
  downloads that CSV, and applies the suggestion that it showed. Page tests read back the figures and
  the drawings for twelve spikes that were worked out by hand, and type a suggestion's voltage in.
- That a good text is accepted, how it's split into lines and cells, the units' factors and rounding,
  taking out a time's whole seconds, and what looks like a heading, a comment or a name for the time. The
  proofs take those on trust. Generated spikes are written out in each style and read back, and generated
  times are moved by whole seconds in each unit.
- That a text is refused if its heading, bare or in a comment, contradicts how the times are read.
  Every spelling that's listed below is tried, in drawn letter cases and punctuation.
- The words of the CSV's heading and labels, and of the notice about skipped lines.
- The shape of the bend between one handle and the next, and that there are handles all along a curve.
- Which handles are suggested, and that any are. All three choices are compared with trying every
  depth of every handle, and with every way of dropping as many spikes, on small recordings.
- Which other spikes are wrapped with the chosen one, and grading against the made-up cells.
- Where following moves the curves to, and where it finds too few spikes. It's tried on cells that fade,
  fall silent or have a look-alike.
- That the waveforms and the buttons keep to the chosen stretch, which stretch Undo shows, and the words
  of a refusal. Cutting and reshaping are also compared with a table of every moment's curves.
- How many pairs chance would give, and where the other verdicts' limits lie. Chance is compared with
  random spikes that have been through a detector with a dead time.
- Dragging, the keyboard, undo and saving, including with two tabs open or a full browser. Random
  use of one tab and of two checks that every change is saved or warned of.
- That every way of moving a handle obeys **Move in all stretches**, and that Refit doesn't.
- That a spike which is off the scale sets no axis, and that being so changes no label, count or suggestion.
- That the plots' labels don't overlap or leave their panels, which is measured at several widths.
- That what earlier versions saved still opens, and that a refused text is only dropped when you say.
- That nothing panics. The proofs are about calls that return.

## Stretches

A recording can be cut into as many as 24 stretches. All neurons share the cuts, and each has its own
curves in every stretch.

- A spike exactly at a cut is in the later stretch. A stretch may be empty.
- A cut is refused at or before the first spike, after the last, on another cut, or beyond 24
  stretches. Equal stretches run from the first spike to the last, with each cut rounded down to a
  microsecond.
- Both sides of a new cut get the curves that were there. Removing a cut keeps the earlier side's.
- One stretch is always chosen. The waveforms, the handles, **Refit** and **Show a spike** are for that
  one alone. A new neuron is learned from its spikes, and gets those curves in every stretch.
- The counts, pairs, verdict, histogram, answer and export cover the whole recording. Two spikes on
  either side of a cut can be a suspicious pair.
- A suggestion tightens a handle in the chosen stretch. Its figures and rank are the whole recording's.
- A handle moves in the chosen stretch alone, unless **Move in all stretches** is on.
- Following moves a neuron's curves along with its spikes, through the stretches on one side of the
  chosen one, and keeps the gap that they have in the chosen one. Where it finds too few spikes, it
  carries the curves on unmoved, and says so.
- Cutting, removing a cut and following are each one step to undo. Undo and Redo show the stretch that
  they change, if it's just one. If they bring back a cut, they show its later side.
- A click on the timeline chooses a stretch, and fills in that time for a cut, to about a pixel. Nothing
  is cut until you press **Cut**. A typed time can have six decimals.
- A recording with fewer microseconds than stretches can't be cut equally, and is refused.
- A pair across a cut is said to be in both stretches. An uncut recording's suggestions name no stretch.
- The timeline's axis grows to take in the selected neuron's limits.
- Cuts and curves are saved, but each visit begins in stretch 1. What was saved before there were cuts
  opens as one stretch. Saved cuts that lie outside the spikes are dropped, as they may be when a refused
  text's envelopes are used for another.

### Moving in all stretches

A cut recording has a switch above its waveforms, **Move in all stretches**.

- While it's on, whenever a handle moves, that neuron's same handle moves by the same amount in every
  other stretch, even an empty one. That goes for a drag, the arrow keys, a typed voltage and a suggestion.
- The amount is how far the handle really went in the chosen stretch. In each stretch it stops at that
  stretch's other curve, and bends its own curve as it would alone. So moving it back can leave a stretch
  where it had stopped wider than it was. Undo restores them all exactly.
- A drag is one move, from where it began. The counts and the timeline follow it in all stretches, and
  Escape puts them all back. A move is one step to undo.
- While it's on, suggestions are chosen, ranked and counted as moves in all stretches, and say so. None
  goes further than its handle can in the chosen stretch.
- Refit, cutting, following, adding and deleting take no notice of it.
- It's off at the start of each visit, and then stays as you set it, even while an uncut recording hides
  it. Turning it on or off changes no curve, and isn't a step to undo. It abandons any drag that's under way.

### The limits of following

Following is a guess. In each stretch it begins with the curves of the one before, and takes the median
of the spikes that fit them and no other neuron's. It moves the curves by as much as that differs from
the chosen stretch's median, and tries again until they settle. Neurons that you didn't ask for are
tracked too, from the chosen stretch, so that their spikes aren't taken, but their curves stay put.

- It needs five such spikes in a stretch, and they have to be a quarter of all that fit the curves.
  Fewer are "too few". If the chosen stretch has too few, the middle of its curves stands in for the median.
- It can't follow a jump that takes a neuron clear of its curves. Cut there, and set them by hand.
- If a stretch is so long that one cell drifts to where another was, the two can be swapped or mixed,
  with no warning. Made-up cells of 200 and 140 µV that both faded by 45% each kept 98% of their spikes
  in eight stretches, but could be mixed up in two.
- A neuron that falls silent can take up with noise, or with a cell that has no neuron of its own. So
  wrap every family first. That doesn't help if the other cell only begins later, and there's no warning.
- A silent neuron's curves are carried on, so the spikes of a cell that drifts through them are
  ambiguous there. Pull those curves clear by hand.
- The gaps never change, so it doesn't allow for a family that spreads, or for a stretch that's much
  longer than the chosen one. Cells that come to look alike become ambiguous.
- It replaces any curves that you'd set by hand in the stretches that it goes through.

## What the brief left open

- A spike that touches a curve is inside it. The curves can meet, but can't cross.
- A suspicious pair is any two of one neuron's spikes that are less than the refractory period
  apart, so three in a burst make three pairs. The period is 2 ms, or your choice from 0.5 to 5.
  Ambiguous spikes are in no neuron's pairs.
- Dropping any spikes removes some pairs. So up to three suggestions are ranked by the share of
  pairs that they remove beyond that, and a move that does no better isn't offered. A suggestion
  stops at the last pair that it removes, which can leave a few intruders behind.
- The verdict compares the pairs with those that as many spikes would make at random times, at a
  steady rate. Up to 5% of that is "a few strays". With no pairs, and under three expected, there are
  too few spikes to tell. Cells that never fire at the same time can't be told apart this way.
- Many detectors see nothing for a while after each spike. That dead time is taken to be the shortest
  gap in the whole recording, whatever the spikes' labels. Chance counts only the pairs from there up
  to the period, and the histogram's "random" line starts there. If no two spikes are less than the
  period apart, every neuron gets "Timing can't tell".
- The dead time is only a guess, which has two limits. One stray close pair hides it, so a mixture can
  still get "No sign of mixing". And a lone clean cell looks like one, so it gets "Timing can't tell".
- There can be eight neurons, A to H.
- A time's whole seconds are taken out exactly, in any unit, and only the rest is rounded. So adding the
  same whole number of seconds to every time changes no gap, even for times from 1970.
- Times are rounded to a microsecond, with a half going to the later one, and voltages to 0.1 µV. A time
  that's less than 0.0005 µs short of a half counts as one, since scripts write halves that way.
  Waveforms have to be lined up already. One bad line refuses the whole text. So does having no
  voltage of 2 µV or more, which suggests the wrong unit.
- The sample rate is any number from 1,000 to 1,000,000, such as 24414.0625, and is used as it's
  given. 30000, 30000.0 and 30,000 are the same rate.
- Blank lines are skipped. So are comments, which begin with `#`, and one heading, which begins with a
  letter from A to Z, and a notice says that they were.
- A line that may be a spike with a damaged time is refused, and isn't taken for either of those. That's
  one whose first cell marks a missing value, such as `None` or `#N/A`, or one that has numbers after a
  first cell that doesn't name the time, such as `O.1,5,-50`. So `time,0,1` and `t_ms,0,1` are
  headings. After `#` and a space, anything is a comment. Where only spaces part the cells, all the later
  ones have to be numbers for this, so `#Rat 4 day 2` isn't taken for one.
- A line that begins with `#` and no space, such as `#####,#####,#####`, is also refused if it has as
  many cells as a spike's line and its first cell doesn't name the time.
- A badly damaged first line, such as `O.1 5 -5O`, may still pass for a heading. The notice says that
  it was skipped, but the later spikes' numbers are one lower.
- A heading refuses the text if it names the time in a later column (`spike,time,…`), or names it first
  and is one name short, as it is above R's row numbers.
- The first column's name gives a unit if it ends in one, in any letter case, set off by punctuation, a
  space, or a capital after a small letter (`time.ms`, `timeMs`). Closing punctuation doesn't count. Where
  only spaces part the cells, a word in brackets belongs to the name before it (`Time (ms) v1 v2`).
  - The units are s, sec, second; ms, msec, millisecond; us, usec, microsecond, with either mu for the u;
    and sample, each singular or plural. One other than the chosen unit refuses the text.
  - So does ns, nsec, nanosecond, min, minute or hour. Those can't be chosen, so convert the times.
  - No other spelling is seen, such as `timems`, `time_h`, `time_millis` or `sample_index`, or
    `Time (in ms) v1 v2` between spaces. `time_milli_seconds` is taken for seconds. So check the unit yourself.
- A title is skipped, and gives no unit. That's a line with more or fewer names than there are columns,
  unless its first cell names the time (`time_ms,waveform`), or is one name before a comma, tab or
  semicolon (`Onset (ms),waveform`). `Spike times for 30 min, rat 4` ends in an amount, so it's a title.
- NumPy writes its heading as a comment. So where a text has no heading, each comment above the first
  spike is checked as one, if it has as many names as a spike has cells, leaving out its `#`. No other
  comment is checked, such as one that's a name short, or one in a text whose heading is only a title.
- If the first spike's line reads `0,1,2…` or `1,2,3…`, it may only number the columns. The page doesn't
  guess, but refuses it and says how to make it clear.
- Where the curves meet beside a handle before they meet at it, moving it back leaves them a little
  wider there than they were. Undo restores them exactly.
- In the export, `spike` is a spike's place among those that you gave, counted from 1.
- The browser keeps each recording's envelopes, but only the last of your own recordings, even with
  two tabs open. Opening one drops the last one's text without asking, unless that's refused. Opening
  the same text again, with the same units and rate, brings its envelopes back.
- A kept text may be refused because the reader has become stricter. The page then asks before
  another text takes its place, even if it has no envelopes. You can use its envelopes, give them up,
  or cancel, which opens nothing and loses nothing. They can only be used for a text that has as many
  samples, so not after a column is deleted. If they replace that text's own, Undo brings those back.
- The menu of recordings downloads the kept text exactly as it was given, whether or not it's refused.
  Only a file's byte-order mark is missing, as that's never kept.
- A plot shows only as many labels as fit side by side inside its panel. Times are written in full,
  as in the export, so a phone has just a few when times are counted from 1970.
- There's no limit on size, but it has only been tried with up to 100,000 spikes. With 20,000,
  adding a neuron takes about a second. Following 100,000 through 24 stretches takes under a second.

## Other limits

REVIEWS.md has the inputs that show these.

- **Refit** can undo a suggestion, and bring its pairs back.
- **Add a neuron** can wrap only part of a cell whose size varies. Once every cell has a neuron, it can wrap
  the leftovers so loosely that a good neuron's spikes become ambiguous.
- Times that are coarse, start again in each trial or are given twice make a clean cell look mixed, with
  no warning.
- A heading's unit for the voltages is ignored. Nor does a heading stop row numbers being read as times
  under `spike,t0,a,b`, or channels as voltages under `time_s,channel,v1,v2`.
- A heading such as `Время,v1,v2` refuses the text, and so does a file that isn't UTF-8, with no hint why.
- A chosen file is read once, so choose it again if it has changed.
- A Windows file's envelopes come back when it's opened as a file, but not when its text is pasted. A
  corrected sample rate hides them too, until the old rate is given again.
- Once a second tab has opened another text, **Download its text** gives that one in the first tab too.
- By touch, a typed voltage is dropped if another handle is tapped next.
- Where the curves meet, the lower handle covers the upper. Drag it away first, or use the keyboard or Undo.
- On a small screen, Help and other long dialogs open scrolled to their ends.

## The code

In site/src, rules/ and drawing/ are plain functions, state/ has what the page remembers, and views/
has the markup. The page tests are beside app.stet.

It uses Stet's look, data_table, undo, uploads, icons, dialog, menus, shortcuts, tabs, toasts and
tooltips. It leaves out two parts that might have fitted.

- extra/zoomable scales a whole picture and pans on a drag. That would blur the traces and compete
  with the handles, so **Hide the rest** redraws one neuron on its own voltage axis instead.
- extra/panes keeps its panes side by side, and these columns have to stack on a phone.
