# Stretchable Titles

This is a web page for making many animated name captions that all move alike. You animate one caption, which is the template, and paste a list of names, roles and screen times. Each line of the list gets that animation, fitted to its own words and time: the entrance and exit keep their timing, and the middle stretches. The page flags any caption that overflows or is too quick to read, and exports the rest as pictures or keyframes.

It runs in the browser, with no server. It's written in Stet, whose pages are experimental, and it has only been tried in Chromium. To start it, run this in the project's folder, and open http://127.0.0.1:8080.

    stet run --watch

## An example

The page first opens on the **Design** screen, with the Newsroom template at 25 frames a second. Leave that as it is, press **Paste list**, and paste this:

    Name,Role,In,Duration
    Ann Lee,Cook,01:00:00:00,5
    Bo Yang,Vet,01:00:10:00,1

Press **Replace the list**. The **Check** screen opens, where you can scrub either caption beside the original. It says this of Ann Lee, and then of Bo Yang:

> Ready. Its words keep still for 90 frames, and take 25 to read.

> Too short. It has 25 frames, and needs 60 to play without being sped up.

With Bo Yang selected, press **Make it 2.40 s**, and both are ready. **Wall** plays them together. Now press **Export**, which has three downloads:

| Button | File | What's in it |
|-|-|-|
| Download pictures | captions.zip | 125 PNGs in `001_Ann_Lee`, 60 in `002_Bo_Yang`, and the edit list `captions.edl` |
| Download JSON | keyframes.json | Both captions' layers and keyframes. Ann Lee's `out` is 01:00:05:00, and Bo Yang's is 01:00:12:10 |
| Download CSV | keyframes.csv | The same keyframes, one to a row |

## What's proved, and what's only tested

Stet's compiler **proves** these, for every template and screen time:

- A fixed part lasts the same number of frames in every caption.
- A repeating part plays only whole cycles, and holds still for what's left.
- A caption that's too short for its entrance, reading time and exit is flagged, and no move is sped up.
- Only ready captions are chosen for export, and a caption that overlaps another in the edit isn't ready.

Reading a pasted list, measuring text, drawing, writing the files and the page's own controls are mostly **only tested**. No video editor was tried.

Below, each subject's rules end with any that are proved, and those say where the proof stops. The proofs about frames start from the moves that were found in each part, and stop at each layer's pose. That those moves are the designer's own, the shape of an ease, and drawing a pose are only tested. So is the way that the page's fields and buttons use the rules. No proof covers a call that panics.

## The template

In Design, start from a preset. Split the timeline into parts, and mark each as fixed, stretchable or repeating. Drag layers, keyframes and the ends of parts. Tie a box's width to the name, the role or the wider of the two. Press `?` for the keys.

- A box that's tied to an empty text isn't drawn.
- Text is measured by the browser, so widths depend on the fonts that it has. The page says if the font is missing.
- Dragging a layer on the stage moves its whole path, or just the keyframe that the playhead is on.
- A typed number counts at Enter or on leaving its field, for the layer and frame that it was typed for.

### How a caption's frames are shared

- Spare frames are shared among the flexible parts, which are those that aren't fixed, in proportion to their lengths.
- A short caption loses its still stretchable parts before it loses a cycle. It never gives up a cycle to be readable, so a longer one can be flagged where a shorter one is Ready.
- A repeating part may play no cycle. If none fits, it's held still throughout, in the pose that it ends in.
- A move begins at the keyframe before it, or at the start of its part if that's later.
- A new frame rate keeps each part's number of frames.

Proved:

- A fixed part lasts exactly as many frames in every caption as in the original.
- A repeating part gets only whole cycles. What's left over is shorter than a cycle, and no layer moves in it.
- Each frame of a fixed part or a cycle has every layer in the original's pose, and that frame of the original is chosen to go beside it.
- A stretchable part that has a move never gets fewer frames than its Length, so draw it at its quickest. Stretching never shortens a move.
- No move crosses into another part, or overlaps another of the same property.
- A ready caption's parts add up to exactly its screen time. Reading that time from the list is only tested.

### How far a part may stretch

A stretchable part's "Longest" is its limit, in whole frames from 0 up. Any other entry is turned down. Empty means no limit, which is how the presets and older projects open.

- Frames are first shared as if there were no limits. Those that a limit holds back are shared afresh among the other flexible parts, until none is over. Check says "At its longest" on a part that has just its limit.
- **A limit never speeds a move up.** If something moves in a part and its limit is under its Length, the limit counts as its Length, in the proved rules too. The part then plays just as it was drawn, and the Part tab says so, though Check and Export don't. A part in which nothing moves keeps to any limit, even 0.
- A caption that's too long for the limits says how many frames they allow, and is shown at that length. One that's "Too short" says so if they can't give it what it needs.
- The limit is saved with the project, and setting it can be undone. A new frame rate or Length keeps its number of frames. While the part is fixed or repeating, its limit is hidden and does nothing, but is remembered.

Proved:

- No part of any caption is stretched past its limit.
- A caption is "Can't stretch" exactly when every part is fixed or has a limit, and together they're shorter than its screen time.
- Limits change nothing unless a part would pass its own. That part then gets exactly its limit, unless the caption is too long for the limits. This is proved of the step that shares out the frames. That a caption uses those shares, and that they're in proportion to the parts' lengths, are only tested.

### Resizing and deleting a part

- Changing a part's Length or One cycle spreads its keyframes in proportion, each to the nearest frame.
- Several changes to one part's length, with no other edit to the template between them, give what a single change to the last length would. That's so whether you step, type or drag, so going straight back restores every keyframe. Like Undo, it doesn't outlast a reload.
- Deleting the first part leaves the rest as they were. Deleting any other leaves those before it alone, and what follows goes on from them.

### Splitting a part, and adding a keyframe

Pressing an empty diamond adds a keyframe with the value that you've just typed there. If you've typed nothing, it cuts the move that's under way, as splitting the part there would.

- Cutting a move leaves every frame of the original as it was, to within one pixel, percent or degree, however often you cut. Each cut is **checked at run time** against the frames that the move had before it.
- The move gets a keyframe, and each half keeps its piece of the curve, shown as "Split curve". Choosing an ease for a half replaces just that piece. If you change a value, the half keeps its shape, and any overshoot keeps its size.
- A split or a keyframe that can't keep a curve is refused, with the reason. That's where an overshoot is past 9,999, or where one half would end on the value that it began with, and lose the swing in between.
- Removing a keyframe that cut a move in two, inside one part, makes the move whole again. So pressing the diamond straight away again brings the move back as it was. If the halves have been retimed since, the move goes back to its plain ease.
- Each half of a split repeating part repeats by itself. So a longer caption plays the first half several times, and then the second.
- Splitting a part divides its limit between the halves in proportion to their lengths, even while it's hidden.

Proved:

- A split or a keyframe that's refused changes nothing.
- Dividing a limit rounds the first half's down, and gives the second the rest. Giving the halves those limits is only tested.

## The list

Give each caption a line with a name, a role and a screen time. Cells from a spreadsheet and CSV files work too, with or without a header. As you type, a table shows the captions that you'd get: each one's name, role and screen time, and its In and Out if the list has any.

- A quoted cell may run over several lines, with no warning. So two ditto marks (`"`) in a column join their lines into one caption, which only the dialog's table shows.
- A list with a quote that opens a cell and never closes is refused, with a line's number (see "Known bugs").
- If several files are dropped on the paste dialog, only the last is taken, and nothing says so.

### Screen times

- A screen time is written like `4.5`, `110f` or `00:00:04:10`. It rounds to the nearest frame, and is at most ten minutes.
- A timecode that's given as a screen time is non-drop, whatever the Drop-frame switch says. So one such as `00:00:08;00` is "No time", even beside an In and an Out that agree with it.
- A caption that runs over a minute isn't flagged for it, but may be a slip, since `4:10` is 250 seconds. So the paste dialog counts such captions and marks their rows, and the Export dialog names the ready ones, with their times. A minute is the frames that `60` gives.

### The header

The header is the first line with two known headings, or else the very first line if that has one. No cell in it or above it may be a screen time. So a first line of `Ann Lee,Speaker,` is taken for a header, and gets no caption. A line above the header, such as a title, becomes a flagged caption. So does a second header, and the lines below that are still read by the first's columns and unit.

A list with a header is split by the tab, comma, semicolon or bar that's between its headings, whatever the lines below hold. Any other tab counts as a space. A list with no header is read by position, and its separator is a guess, which is a tab if it has one, so look at the dialog's table.

| For | The known headings, best first |
|-|-|
| Name | Name, Full name, Speaker |
| Role | Role, Job title, Job, Position, Title |
| Screen time | Screen time, Duration, Length, Seconds, On screen, Secs, Frames, Time |
| In | In, TC In, Start |
| Out | Out, TC Out, End |

- A heading is matched without regard to case, or to a closing "(s)", "(sec)", "(secs)", "(seconds)", "(f)" or "(frames)". Of two that match alike, the first is taken, except that plain "Time" is always the last choice.
- In a header of exactly three columns with the name first, the role, and then the screen time, takes the first column that's left if it has no known heading. Any other field that has none is left empty.
- Under "Frames", or a screen time's heading that ends in "(f)" or "(frames)", a bare number counts frames, and is "No time" unless it's whole. So `110` and `110.0` become `110f`. One with exactly three digits after a comma or a point is "No time" too, since `1,000` or `1.000` could be one frame or a thousand. Write `1000`. A timecode, or a time with its own unit, is read as anywhere else.
- A line with anything past its header's last column is flagged "No time", since its columns may have slipped, even if it has an In and an Out. But a decimal comma, as in `4,5`, is put back if the screen time is the last column, and the one before it isn't ignored.
- Before you accept a list, the paste dialog says which heading gives the name, the role and the screen time, which of those it found no column for, which give an In and an Out, and which columns it ignores. You can retype a heading right there.

Proved, for every header:

- The name, role, screen time, In and Out each get a column with a known heading, or none if there's no such heading. The exception is the role and the screen time, in a header of three columns with the name first.
- A column that's headed as an In or an Out never gives a role or a screen time.
- A line that's no longer than its header gets just those columns' cells, and every other column is listed as ignored.

Finding the separator and the header, splitting a line into cells, matching and ranking headings, counting frames and the dialog's words are only tested.

### Arabic, Hebrew and mixed text

Each name and role runs in the direction of its own first letter, or left to right if it has none. That's so wherever it's drawn, listed or typed. Layers stay where they are, and nothing is mirrored.

- **Arabic or Hebrew that begins with a Latin word runs left to right,** as `BBC مراسلة` does.
- The paste dialog's box has whole lines and not cells, so there each line runs by its first letter, and long lines wrap if one runs right to left. The table beside it shows each name and role in its own direction.
- The exported keyframes have each text as it was typed, so a script that draws one has to set its direction.

## Checking the captions

In Check, a flagged caption says what's wrong. The Wall shows a band of each picture, 520 pixels high, round where the front text rests, so a layer outside that isn't seen there.

Proved:

- Nothing holds a caption back but its timing, overflow, an empty name, a bad timecode or an overlap.
- Each flagged caption is given a reason, and no ready one is. That it's the right reason is only tested.

### Time to read

- The **entrance** is the fixed parts at the start, and the **exit** is those at the end.
- A text is **clear** while it's fully wiped on, with at least half its opacity and scale. One clear copy of a text is enough. A role that's empty, or a text that no layer shows, isn't waited for.
- **Still time** is all the frames between the entrance and the exit in which the name and the role are clear and at rest. Other layers may move. It's a total, so a name that blinks is Ready if its still frames add up to its reading time.
- **Reading time** is the name's and role's characters at 15 a second, which you can change, and at least a second. It rounds up to a frame, and leaves out a text that no layer shows.
- A name isn't flagged for being covered by another layer, for having no layer, or for being only characters that can't be seen, such as a zero-width space.

Proved, with characters counted by Stet's library:

- A caption is flagged if it's shorter than its entrance, reading time and exit, or has less still time than reading time.
- It's only otherwise flagged for its timing if it has no screen time, can't stretch, or would have to be sped up.
- In a frame that counts as still, the name and the role are clear. They keep their pose for the next frame, unless a new part or cycle begins.

### Overflow

A caption overflows if, while it's being read, a text leaves the box that it must fit inside, or a text or anything tied to one leaves the middle 90% of the 1920 × 1080 picture.

- It's judged wherever its words are still: in its own frames, in the original's frames of the parts that it plays, and in the pose that each middle part ends in. So a cycle that it doesn't play can't make it overflow, though that pose can.
- In a stretchable or repeating part, it's also judged in each of its own frames where its words are clear but moving. Moving words aren't judged in a fixed part, so a deliberate slide belongs in one.
- Nothing is judged in the entrance or the exit, even words that rest there.
- A text counts as a rectangle as high as its font size, and a box as one with square corners. Each is taken as it's wiped, scaled and turned.

Proved:

- In a ready caption, no text or layer that's tied to one overflows in a still frame, or while the words are clear in a stretchable or repeating part. That includes the frames that stretching adds. Measuring a layer, and how far it sticks out, is only tested.

### A place in the edit

A caption may have an In and an Out, from the list or typed in Check, which give it a place in the edit. Out is the first frame after the caption.

- Each is a timecode, HH:MM:SS:FF, with two digits in each field. It's kept as written when the frame rate changes.
- An empty screen time is Out minus In, and an empty Out is In plus the screen time. Check shows the one that it worked out in gray.
- Typing or accepting a screen time replaces the written Out, and typing an Out replaces the screen time. Emptying one leaves the other.
- At 29.97 and 59.94, the Template tab has a Drop-frame switch. When it's on, In and Out count drop-frame, take a colon or a semicolon before the frames, and are written out with a semicolon. Otherwise a semicolon can't be read. At other rates the switch is remembered, and does nothing.
- A caption is flagged "Bad timecode" if either can't be read or doesn't exist, an Out has no In or isn't after it, they disagree with the screen time, or the Out reaches 24 hours. It then has no place.
- If a good In and Out are over ten minutes apart, or the screen time beside them can't be read, the caption is "No time", and keeps its place.
- Captions may touch, and one without a place overlaps nothing.

Proved:

- A place starts at the written In, ends at the Out if that's written, and is within the day. A caption that has an In or an Out but no place is flagged.
- A ready caption that has a place plays for exactly its In to its Out, and shares no frame with any other caption's place.
- A caption is flagged "Overlaps" exactly when it shares a frame with another, even if either is flagged already. It names the first in the list that it meets, and how many frames they share.
- Each frame's timecode counts back to that frame, drop-frame or not. Reading and printing the digits, that the count is the standard one, and which timecodes are bad are only tested.

### The screen time that's offered

Check offers a flagged caption a longer screen time if that would help, and only within the parts' limits. It never offers a shorter one. If the time would overlap, or take the Out to 24 hours, Check says so instead, and names the first caption in the list that's in the way.

Proved:

- A screen time that's offered doesn't make its caption overlap, or end before its written Out. None is offered beside "Bad timecode". That one is offered when it should be, and that it helps, are only tested.

## Exporting

Export gives the ready captions as pictures or as keyframes, and Check also offers one caption's pictures.

### The pictures

"Download pictures" gives a ZIP with a folder for each ready caption. That has a 1920 × 1080 PNG for each frame, on a transparent background, such as `001_Ann_Lee/001_Ann_Lee_00000.png`.

- A folder's name is the caption's number and the name's runs of letters and digits, cut to 60 characters. An accent is joined to its letter where Unicode has one character for both, and is never cut off from it.
- If any of the captions has a place, there's also `captions.edl`, a CMX 3600 edit list with an event for each placed one, in order of In. One caption's download has its own `captions.edl`, with just that event, so don't unpack it over the whole job's.
- The pictures are of the project as it was when you pressed the button, so you can go on working. One job runs at a time, and canceling it downloads nothing more. A job goes on in a hidden tab, but not a closed one.
- **One job can have 20,000 pictures,** which is 13 minutes 20 seconds of captions at 25 frames a second. A larger one is refused before it starts. The list that the page first opens with has 4,780, which took under two minutes on a test machine, and 290 MB.
- A job of over 5,000 pictures comes as several ZIPs of whole captions, so let the browser download several files if it asks. Each has the whole edit list, so unpack them all into one folder. If a ZIP would be over 4 GB, or the browser runs out of room, the job stops and says so.

These steps should get them into an edit, though **neither they nor the edit list have been tried in a video editor:**

1. Import each folder as an image sequence, with straight (not premultiplied) alpha.
2. **Set each clip's frame rate to the project's,** since a PNG has none and an editor will assume its own. At any other rate the caption has the wrong length and speed.
3. Import `captions.edl` into a timeline of that rate, with the same drop-frame setting, and link each event to the clip that it names. The edit list doesn't give the rate either, and takes each clip to start at 00:00:00:00.

Proved:

- A job of pictures plans each ready caption into just one ZIP, and no flagged one. Making the pictures and the edit list is only tested.

### The keyframes

keyframes.json has the picture's size, the font, the `frame_rate` as a fraction, the ready `captions`, and the reasons for those `left_out`. Each caption has its `in` and `out` timecodes if it has a place, its `parts`, and its `layers` from front to back. A layer has its size, color and anchor, a `text` unless it's a box, and `keyframes` for each property:

    "x": [{"frame": 0, "value": 160},
          {"frame": 6, "value": 160, "bezier": [0.3333, 1, 0.6667, 1]},
          {"frame": 18, "value": 196}]

- A keyframe with a `bezier` moves to the next along that curve, as CSS's `cubic-bezier` does. One without holds its value.
- Values and handles are rounded to four decimals. The second and fourth numbers of a `bezier` may be far outside 0 to 1.
- Frames count from 0. A move may arrive at `frames`, just after the last one that's shown.
- `x` and `y` give the anchor, which is halfway down the layer, in pixels from the top left. A text's `height` is its font size.
- `rotation` is in degrees clockwise. `wipe`, `scale` and `opacity` are percentages. An ease can overshoot, and so can a keyframe that a split or a diamond has put on it, so keep all three from going below 0, and `wipe` and `opacity` from going above 100.

keyframes.csv has the same keyframes, one to a row, and in the same order. Its last five columns are `layer_number`, which counts from 1 at the front and tells apart layers that share a name, `anchor`, `frame_rate`, which is a whole number such as `25` or else a fraction such as `30000/1001`, and `in` and `out`, which are empty without a place. A text that a spreadsheet would run as a formula, such as `@annlee`, gets a `'` before it. Neither file is a video editor's own format, so importing one takes a script.

At each export, it's **checked at run time** that every caption's parts fit the template that it's exported with.

Proved:

- The keyframes are of just the ready captions, and the rest are listed as left out. Each has its own words, length, parts' frames, and layers' texts and widths. It has timecodes if it has a place, but that they're its own In and Out is only tested.
- At every frame, the keyframes give each property the value that the page works out. Rounding the numbers, turning an ease into a `bezier` and writing the files are only tested.

## Saving

Your work is kept in the browser, and can be saved as a file. If what's in the browser can't be read, the page says so and opens as it did the first time. The next change sets the old text aside, as `titles.unread` in the browser's storage.

## Known bugs

**An unclosed quote can be blamed on a later line that's correct,** if that line has a quoted cell. So look above the line that's named. This list is refused with "Line 5 can't be read. Check its quotation marks.", though the fault is on line 2:

    Name,Role,Duration
    "Ann Lee,Cook,5
    Bo Yang,Vet,4
    Cy Tan,Vet,4
    Di Ray,"Head, Sales",4

**A click on Fixed or Repeating can be lost after typing a low limit.** With Newsroom in a window of 1400 × 850, select the Underline part and type 10 in Longest. Without pressing Enter, click Fixed or Repeating. The limit is entered and its warning appears, but the part's kind takes a second click. With 40, one click does both.

## The tests

    stet prove
    stet test           # needs Node 22.15 or later, and Chromium
    stet test --scripts # also looks at real pictures, and needs Python 3

These are tested on generated input, mostly against plain models:

- How frames are shared, every layer's pose in every frame, and how many pixels a caption overflows by.
- Splitting, deleting and resizing parts, and adding and removing keyframes.
- A list's separator, columns, quoted cells, overlong lines and counts of frames, and the columns that the paste dialog names.
- Overlaps, the times that are offered, and the timecode of every frame of a day at each rate.
- That keyframes.json, played as it's described here, matches the page to within its rounding, that keyframes.csv has the same keyframes, that a folder's name is safe, and that a ZIP reads back.

The page's screens, editing, undo, saving and downloads are tested on examples, including the one above. So are text widths and the reading of screen times. Three scripts drive the built page:

- test/pictures.mjs downloads real pictures of the three animated presets, and compares 18 of them with screenshots of Check, pixel by pixel. They differ only in how a curved edge is smoothed.
- test/direction.mjs finds each name and role on every screen, and checks which way it runs.
- slow/largest.mjs, which is run by hand, downloads the page's first list and two jobs of 20,000 pictures.

## The code

In site/src, rules/ has plain functions, with their claims and tests. Start with timing.stet and caption.stet.

| For | In rules/ |
|-|-|
| Editing the template | template.stet, splitting.stet for parts, diamond.stet for keyframes, and cutting.stet for what those two share. resizing.stet has a run of changes to a length |
| Reading a list | roster.stet makes each line an `Entry`. grid.stet finds the separator and the header, columns.stet picks the columns by headings.stet, and header.stet reads the lines below |
| Playing a caption | timing.stet shares out its frames, rig.stet and phrase.stet pose its layers, and geometry.stet gives each layer its `Footprint` |
| Flagging it | caption.stet, with reading.stet and overflow.stet. cue.stet and lineup.stet place it in the edit, and report.stet says what's wrong |
| Exporting | delivery.stet and retime.stet make the keyframes, and pictures.stet plans a download |

rules/proofs/ has the lemmas, which you can skip. The spec functions, rules/model.tests and the tests' other models repeat the code on purpose, so keep them apart from it.

state/ has the vars, and every change to the work goes through state/project.stet. views/ has the markup. tests/ has the page tests, with a file for each subject, and their shared steps in helpers.tests. A caption is drawn twice, by views/picture.stet for the page and by state/painter.stet for the pictures, and both go by rules/figure.stet.

The page uses Stet's look, data table, pagination, sortable list, panes, undo, uploads, icons, dialogs, toasts, tabs, menus, tooltips and shortcuts. It leaves out two parts:

- The data table's grid, since a click on a row opens that caption, which is then edited beside its picture.
- Zoomable, since a drag on the stage moves a layer, and overflow is judged against the whole picture.
