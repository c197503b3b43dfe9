# Stretchable Titles

An editor for animated name captions. You animate one, and every line of a list gets that animation, fitted to its own words and screen time. The entrance and exit keep their timing, and the middle stretches. It runs in the browser, with no server.

It's written in Stet, whose pages are experimental. It has only been tried in Chromium.

    stet run --watch    # serves it on port 8080
    stet test           # needs Node 22.15 or later, and Chromium
    stet test --scripts # also looks at real pictures, and needs Python 3
    stet prove

## Using it

1. **Design.** Start from a preset. Split the timeline into parts, and mark each as fixed, stretchable or repeating. Say how far a stretchable one may stretch. Drag layers, keyframes and the ends of parts. Tie a box's width to the name, the role or the wider of the two.
2. **Paste list.** Give each caption a line with a name, a role and a screen time, such as `4.5`, `110f` or `00:00:04:10`. Cells from a spreadsheet and CSV files work too, with or without a header. As you type, a table shows the captions that you'd get: each one's name, role and screen time, and its In and Out if the list has any.
3. **Check.** Scrub any caption beside the original. A flagged one says what's wrong, and offers a longer screen time if that would help. **Wall** plays them all together.
4. **Export** those that are ready, as pictures with an edit list, or as keyframes in JSON or CSV. Check also offers one caption's pictures.

Your work is kept in the browser, and can be saved as a file. Press `?` for the keys.

## How far a part may stretch

A stretchable part's "Longest" is its limit, in whole frames from 0 up. Any other entry is turned down. Empty means no limit, which is how the presets and older projects open.

- Frames are first shared as if there were no limits. Every part that this takes past its limit gets exactly its limit, and the other flexible parts share the rest afresh, until none is over. So a caption in which no part would pass its limit is unchanged.
- Check says "At its longest" on a part that has just its limit.
- The limit is saved with the project, and setting it can be undone. A new frame rate or Length keeps its number of frames. While the part is fixed or repeating, its limit is hidden and does nothing, but is remembered.
- Splitting a part divides its limit between the halves in proportion to their lengths, even while it's hidden. The first's is rounded down, and the second gets the rest.

Two cases weren't specified, and are decided like this:

- **If every flexible part has a limit, a caption can be too long for them.** It's flagged "Can't stretch", says how many frames the limits allow, and is shown at that length. No shorter screen time is offered. A longer one is only offered within the limits, and one that's "Too short" says so if they can't give it what it needs.
- **A limit never speeds a move up.** If something moves in a part and its limit is under its Length, the limit counts as its Length. The part then plays just as it was drawn, and the Part tab says so, though Check and Export don't. A part in which nothing moves keeps to any limit, even 0.

## A list's header

The header is the first line with two known headings, or else the very first line if that has one. No cell in it or above it may be a screen time. A line above it, such as a title, becomes a flagged caption.

A list with a header is split by the tab, comma, semicolon or bar that's between its headings, whatever the lines below hold. Any other tab counts as a space. A list with no header is read by position, and its separator is a guess, which is a tab if it has one, so look at the dialog's table.

| For | The known headings, best first |
|-|-|
| Name | Name, Full name, Speaker |
| Role | Role, Job title, Job, Position, Title |
| Screen time | Screen time, Duration, Length, Seconds, On screen, Secs, Frames, Time |
| In | In, TC In, Start |
| Out | Out, TC Out, End |

- A heading is matched without regard to case, or to a closing "(s)", "(sec)", "(secs)", "(seconds)", "(f)" or "(frames)". Of two that match alike, the first is taken, except that plain "Time" is always the last choice.
- Under "Frames", or a screen time's heading that ends in "(f)" or "(frames)", a bare number counts frames, and is "No time" unless it's whole. So `110` and `110.0` become `110f`. One with exactly three digits after a comma or a point is "No time" too, since `1,000` or `1.000` could be one frame or a thousand. Write `1000`. A timecode, or a time with its own unit, is read as anywhere else.
- A name, role or screen time that has no known heading is left empty. The one exception is a header of exactly three columns with the name first. There the role, and then the screen time, takes the first column that's left if it has no known heading. A column that's headed as an In or an Out is never taken.
- A line with anything past its header's last column is flagged "No time", since its columns may have slipped, even if it has an In and an Out. But a decimal comma, as in `4,5`, is put back if the screen time is the last column, and the one before it isn't ignored.
- One known word is enough to make the first line a header, if it has no screen time. So `Ann Lee,Speaker,` there is taken for one, and gets no caption.
- Only the first header counts. A second becomes a flagged caption, and the lines below it are still read by the first's columns and unit.
- A quoted cell may run over several lines, with no warning. So two ditto marks (`"`) in a column join their lines into one caption, which only the dialog's table shows.
- Before you accept a list, the paste dialog says which heading gives the name, the role and the screen time, which of those it found no column for, which give an In and an Out, and which columns it ignores. You can retype a heading right there.

## Arabic, Hebrew and mixed text

Each name and role runs in the direction of its own first letter, or left to right if it has none. That's so wherever it's drawn, listed or typed. Layers keep their places, and nothing is mirrored.

- **Arabic or Hebrew that begins with a Latin word runs left to right,** as `BBC مراسلة` does.
- The paste dialog's box has whole lines and not cells, so there each line runs by its first letter, and long lines wrap if one runs right to left. The table beside it shows each name and role in its own direction.
- The exported keyframes have each text as it was typed, so a script that draws one has to set its direction.

## A place in the edit

A caption may have an In and an Out, from the list or typed in Check. Out is the first frame after the caption.

- Each is a timecode, HH:MM:SS:FF, with two digits in each place. It's kept as written when the frame rate changes.
- An empty screen time is Out minus In, and an empty Out is In plus the screen time. Check shows the one that it worked out in gray.
- Typing or accepting a screen time replaces the written Out, and typing an Out replaces the screen time. Emptying one leaves the other.
- At 29.97 and 59.94, the Template tab has a Drop-frame switch. When it's on, In and Out count drop-frame, take a colon or a semicolon before the frames, and are written out with a semicolon. Otherwise a semicolon can't be read. At other rates the switch is remembered, and does nothing. It never changes how a screen time is read, so one such as `00:00:08;00` is "No time", even beside an In and an Out that agree with it.
- A caption is flagged "Bad timecode" if either can't be read or doesn't exist, an Out has no In or isn't after it, they disagree with the screen time, or the Out reaches 24 hours. It then has no place.
- If a good In and Out are over ten minutes apart, or the screen time beside them can't be read, the caption is "No time", and keeps its place.
- Captions that share a frame are all flagged "Overlaps", even if one is flagged already. Each names the first in the list that it meets, and by how many frames. Touching is fine, and a caption without a place overlaps nothing.
- A longer screen time isn't offered if it would overlap, or take the Out to 24 hours. Check says so, and names the first caption in the list that's in the way.
- No screen time is offered beside "Bad timecode", or if it would bring a written Out earlier.

## The pictures

"Download pictures" gives a ZIP with a folder for each ready caption. That has a 1920 × 1080 PNG for each frame, on a transparent background, such as `002_Ann_Lee/002_Ann_Lee_00000.png`.

- A folder's name is the caption's number and the name's runs of letters and digits, cut to 60 characters. An accent is joined to its letter where Unicode has one character for both, and is never cut off from it.
- If any of the captions has a place, there's also `captions.edl`, a CMX 3600 edit list with an event for each placed one, in order of In. One caption's download has its own `captions.edl`, with just that event, so don't unpack it over the whole job's.
- The pictures are of the project as it was when you pressed the button, so you can go on working. One job runs at a time, and canceling it downloads nothing more.
- **One job can have 20,000 pictures,** which is 13 minutes 20 seconds of captions at 25 frames a second. A larger one is refused before it starts. The example list has 4,780, which took under two minutes on a test machine, and 290 MB. A job goes on in a hidden tab, but not a closed one.
- A job of over 5,000 pictures comes as several ZIPs of whole captions, so let the browser download several files if it asks. Each has the whole edit list, so unpack them all into one folder. If a ZIP would be over 4 GB, or the browser runs out of room, the job stops and says so.

To get them into an edit:

1. Import each folder as an image sequence, with straight (not premultiplied) alpha.
2. **Set each clip's frame rate to the project's,** since a PNG has none and an editor will assume its own. At any other rate the caption has the wrong length and speed.
3. Import `captions.edl` into a timeline of that rate, with the same drop-frame setting, and link each event to the clip that it names. The edit list doesn't give the rate either, and takes each clip to start at 00:00:00:00.

**No video editor was tried,** so these steps and the edit list are untested in one.

## The rules that it keeps

These are **proved**, for every template, screen time and header. Where only some of a rule is proved, it says so.

Timing:

- A fixed part lasts exactly as many frames in every caption as in the original.
- A repeating part gets only whole cycles. What's left over is shorter than a cycle, and no layer moves in it.
- Each frame of a fixed part or a cycle has every layer in the original's pose, and that frame of the original is chosen to go beside it.
- A stretchable part that has a move never gets fewer frames than its Length, and stretching never shortens a move. No move crosses into another part, or overlaps another of the same property.
- A ready caption's parts add up to exactly its screen time. Reading that time from the list is only tested.

Limits. In these rules, a moving part's limit counts as its Length if that's more:

- No part of any caption is stretched past its limit.
- A caption is "Can't stretch" exactly when every part is fixed or has a limit, and together they're shorter than its screen time.
- Limits change nothing unless a part would pass its own. That part then gets exactly its limit, unless the caption is too long for the limits. This is proved of the step that shares out the frames. That a caption uses those shares, and that they're in proportion to the parts' lengths, are only tested.

Splitting:

- Dividing a limit loses no frame, and rounds the first half's down. Giving the halves those limits is only tested.

Flags:

- A caption is flagged if it's shorter than its entrance, reading time and exit, or has less still time than reading time. Those four are as "Smaller rules" says, with characters counted by Stet's library.
- It's only otherwise flagged for its timing if it has no screen time, can't stretch, or would have to be sped up.
- In a frame that counts as still, the name and the role are clear: fully wiped on, with at least half their opacity and scale. They keep their pose for the next frame, unless a new part or cycle begins. Nothing checks that they have layers, or that no other layer covers them.
- In a ready caption, no text or layer that's tied to one overflows in a still frame, or while the words are clear in a stretchable or repeating part. That includes the frames that stretching adds. The entrance and exit aren't judged. Measuring a layer, and how far it sticks out, is only tested.
- Nothing holds a caption back but its timing, overflow, an empty name, a bad timecode or an overlap.
- Each flagged caption is given a reason, and no ready one is. That it's the right reason is only tested.

A place in the edit:

- A place starts at the written In, ends at the Out if that's written, and is within the day. A caption that has an In or an Out but no place is flagged.
- A ready caption that has a place plays for exactly its In to its Out, and shares no frame with any other caption's place.
- A caption is flagged "Overlaps" exactly when it shares a frame. It names the first caption that it meets, and how many frames they share.
- A screen time that's offered doesn't make its caption overlap, or end before its written Out. None is offered beside "Bad timecode". That one is offered when it should be, and that it helps, are only tested.
- Each frame's timecode counts back to that frame, drop-frame or not. Reading and printing the digits, that the count is the standard one, and which timecodes are bad are only tested.

Exports:

- The keyframes are of just the ready captions, and the rest are listed as left out. Each has its own words, length, parts' frames, and layers' texts and widths. It has timecodes if it has a place, but that they're its own In and Out is only tested.
- At every frame, the keyframes give each property the value that the page works out. Rounding the numbers, turning an ease into a `bezier` and writing the files are only tested.
- A job of pictures plans each ready caption into just one ZIP, and no flagged one. Making the pictures and the edit list is only tested.

A list's header:

- The name, role, screen time, In and Out each get a column with a known heading, or none if there's no such heading. The exception is the role and the screen time, in a header of three columns with the name first.
- A column that's headed as an In or an Out never gives a role or a screen time.
- A line that's no longer than its header gets just those columns' cells, and every other column is listed as ignored.
- Finding the separator and the header, splitting a line into cells, matching and ranking headings, counting frames and the dialog's words are only tested.

The proofs about frames start from the moves that were found in each part, and stop at each layer's pose. That those moves are the designer's own, the shape of an ease, and drawing a pose are only tested. So is the way that the page's fields and buttons use these rules. No proof covers a call that panics.

These are **checked at run time**:

- At each export, every caption's parts fit the template that it's exported with.
- At each split, and each new keyframe with nothing typed, every frame of each move that's cut is within one pixel, percent or degree of what it was. That a refused one changes nothing is proved.

These are **only tested**:

- On generated templates, against a plain model of the rules below: every layer's pose in every frame, and how many pixels a caption overflows by.
- On generated parts and limits, against a plain model: how frames are shared, and shared afresh.
- On generated templates: keyframes.json, played as this README describes it, matches the page in every frame, to within its rounding. keyframes.csv has the same keyframes. The longer screen time that's offered is the first that clears the flag.
- On generated templates: splitting a part, once or many times, leaves the whole original as it was, and deleting one leaves the others, as "Smaller rules" says. A split move is exported as it was. New keyframes leave the original as it was too, are refused just where splits are, and can be taken back.
- On generated templates, and on the page with steps, typing and drags mixed: a run of changes to one length gives what a single change does.
- On generated headers: each field gets the column and the unit that the rules above say, and the paste dialog names the same columns. Nothing below a header changes its separator, and a stray tab is read as a space. Quoted cells are read as they were meant, and nothing past a header's end makes a screen time but its decimals. A count of frames is read as it was meant, or not at all.
- Timecodes, against a counter that ticks through every frame of a day at each rate. On generated lists: overlaps and the longer times that are offered, against a model that goes a frame at a time. On generated names and files: that a folder's name is safe, and that a ZIP reads back.
- On examples: that a ready caption gets one picture for each frame, of the project as it was at the press, and the edit list, progress, canceling and the limit. test/pictures.mjs downloads real pictures of the three animated presets, and compares 18 of them with screenshots of Check, pixel by pixel. They differ only in how a curved edge is smoothed. slow/largest.mjs, which is run by hand, downloads the example and two jobs of 20,000.
- On examples: test/direction.mjs finds each name and role on every screen of the built page, and checks which way it runs.
- On examples: the Longest field, what Check says of each part, text widths, reading lists and screen times, that the paste dialog's table has the captions that you then get, the warnings about a minute, the rest of keyframes.json, editing, undo, saving, and what the page draws.

## Smaller rules

- The entrance is the fixed parts at the start, and the exit is those at the end. Still time is all the frames between them in which the name and the role are at rest, fully wiped on, and at no less than half opacity and scale. It's a total, and needn't be unbroken. Other layers may move. One clear copy of a text is enough, and a role that's empty, or a text that no layer shows, isn't waited for.
- A name isn't flagged for being covered by another layer, for having no layer, or for being only characters that can't be seen, such as a zero-width space. One that blinks is Ready if its still frames add up to its reading time.
- Reading time is the name's and role's characters at 15 a second, which you can change, and at least a second. It rounds up to a frame, and leaves out a text that no layer shows.
- A stretchable part that has a move never gets shorter than it was drawn, so draw it at its quickest.
- A repeating part may play no cycle. If none fits, it's held still throughout, in the pose that it ends in. A cycle that a caption doesn't play can't make it overflow, though that pose can.
- Spare frames are shared among the flexible parts in proportion to their lengths, up to their limits. A short caption loses its still stretchable parts before it loses a cycle. It never gives up a cycle to be readable, so a longer one can be flagged where a shorter one is Ready.
- A move never crosses from one part into the next. It begins at the keyframe before it, or at the start of its part if that's later.
- A caption overflows if, while it's being read, a text leaves the box that it must fit inside, or a text or anything tied to one leaves the middle 90% of the 1920 × 1080 picture. It's judged wherever its words are still: in its own frames, in the original's frames of the parts that it plays, and in the pose that each middle part ends in.
- In a stretchable or repeating part, it's also judged in each of its own frames where its words are clear but moving. Clear is as for still time: fully wiped on, with at least half their opacity and scale. Moving words aren't judged in a fixed part, so a deliberate slide belongs in one. Nothing is judged in the entrance or the exit, even words that rest there.
- A text counts as a rectangle as high as its font size, and a box as one with square corners. Each is taken as it's wiped, scaled and turned.
- A box that's tied to an empty text isn't drawn.
- Text is measured by the browser, so widths depend on the fonts that it has. The page says if the font is missing.
- A screen time rounds to the nearest frame, and is at most ten minutes. A timecode that's given as a screen time is non-drop. A new frame rate keeps each part's number of frames.
- A caption that runs over a minute isn't flagged for it, but may be a slip, since `4:10` is 250 seconds. So the paste dialog counts such captions and marks their rows, and the Export dialog names the ready ones, with their times. A minute is the frames that `60` gives.
- Splitting a part leaves every frame of the original as it was, to within one pixel, percent or degree, however often you split. A move that's under way gets a keyframe, and each half keeps its piece of the curve, shown as "Split curve". Choosing an ease for a half replaces just that piece. If you change a value, the half keeps its shape, and any overshoot keeps its size.
- A split that can't keep a curve is refused, with the reason. That's where an overshoot is past 9,999, or where one half would end on the value that it began with, and lose the swing in between.
- Each half of a split repeating part repeats by itself. So a longer caption plays the first half several times, and then the second.
- Pressing an empty diamond adds a keyframe with the value that you've just typed there. If you've typed nothing, it keeps the curve as a split does, or is refused where a split of that move would be.
- Removing a keyframe that cut a move in two, inside one part, makes the move whole again. So pressing the diamond straight away again brings the move back as it was. If the halves have been retimed since, the move goes back to its plain ease.
- Changing a part's Length or One cycle spreads its keyframes in proportion, each to the nearest frame. Several changes to one part, with no other edit to the template between them, give what a single change to the last length would. That's so whether you step, type or drag, so going straight back restores every keyframe. Like Undo, it doesn't outlast a reload.
- Deleting the first part leaves the rest as they were. Deleting any other leaves those before it alone, and what follows goes on from them.
- A typed number counts at Enter or on leaving its field, for the layer and frame that it was typed for.
- A list with a quote that opens a cell and never closes is refused, with a line's number (see "Known bugs").
- If several files are dropped on the paste dialog, only the last is taken, and nothing says so.
- The Wall shows a band of each picture, 520 pixels high, round the place where the front text rests. A layer outside it isn't seen there.
- If the work that's saved in the browser can't be read, the page says so and opens the example. The next change sets the old text aside, as `titles.unread` in the browser's storage.
- Dragging a layer on the stage moves its whole path, or just the keyframe that the playhead is on.

## Known bugs

These are bugs 3 and 4 in REVIEWS.md, which has their inputs. Its other bugs are mended, and its twelve questions are settled as this README describes.

- **An unclosed quote can be blamed on a later line that's correct,** if that line has a quoted cell. Look above the line that's named.
- **A click on Fixed or Repeating can be lost after typing a low limit** in Longest, without Enter. The limit is entered, but the part's kind takes a second click.

## The exported keyframes

keyframes.json has the picture's size, the font, the `frame_rate` as a fraction, the ready `captions`, and the reasons for those `left_out`. Each caption has its `in` and `out` timecodes if it has a place, its `parts`, and its `layers` from front to back. A layer has its size, color and anchor, a `text` unless it's a box, and `keyframes` for each property:

    "x": [{"frame": 0, "value": 160},
          {"frame": 6, "value": 160, "bezier": [0.3333, 1, 0.6667, 1]},
          {"frame": 18, "value": 196}]

- A keyframe with a `bezier` moves to the next along that curve, as CSS's `cubic-bezier` does. One without holds its value.
- Values and handles are rounded to four decimals. The second and fourth numbers of a `bezier` may be far outside 0 to 1.
- Frames count from 0. A move may arrive at `frames`, just after the last one that's shown.
- `x` and `y` place the anchor, which is halfway down the layer, in pixels from the top left. A text's `height` is its font size.
- `rotation` is in degrees clockwise. `wipe`, `scale` and `opacity` are percentages. An ease can overshoot, and so can a keyframe that a split or a diamond has put on it, so keep all three from going below 0, and `wipe` and `opacity` from going above 100.

keyframes.csv has the same keyframes, one to a row, and in the same order. Its last five columns are `layer_number`, which counts from 1 at the front and tells apart layers that share a name, `anchor`, `frame_rate`, which is a whole number such as `25` or else a fraction such as `30000/1001`, and `in` and `out`, which are empty without a place. A text that a spreadsheet would run as a formula, such as `@annlee`, gets a `'` before it. Neither is a video editor's own format, so importing one takes a script.

## The code

In site/src, rules/ has plain functions and their claims. Start with timing.stet and caption.stet. cue.stet and lineup.stet place captions in the edit, and pictures.stet plans a download. rules/proofs/ has the lemmas, which you can skip, and rules/model.tests has the plain model. state/ has the vars, views/ has the markup, and tests/ has the page tests. A caption is drawn twice, by views/picture.stet for the page and by state/painter.stet for the pictures, and both go by rules/figure.stet.

It uses Stet's look, data table, pagination, sortable list, panes, undo, uploads, icons, dialogs, toasts, tabs, menus, tooltips and shortcuts. It leaves out two parts:

- The data table's grid, since a click on a row opens that caption, which is then edited beside its picture.
- Zoomable, since a drag on the stage moves a layer, and overflow is judged against the whole picture.
