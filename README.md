# Stretchable Titles

An editor for animated name captions. You animate one, and every line of a list gets that animation, fitted to its own words and screen time. The entrance and exit keep their timing, and the middle stretches. It runs in the browser, with no server.

It's written in Stet, whose pages are experimental. It has only been tried in Chromium.

    stet run --watch    # serves it on port 8080
    stet test           # needs Node 22.15 or later, and Chromium
    stet prove

## Using it

1. **Design.** Start from a preset. Split the timeline into parts, and mark each as fixed, stretchable or repeating. Drag layers, keyframes and the ends of parts. Tie a box's width to the name, the role or the wider of the two.
2. **Paste list.** Give each caption a line with a name, a role and a screen time, such as `4.5`, `110f` or `00:00:04:10`. Cells from a spreadsheet and CSV files work too, with or without a header.
3. **Check.** Scrub any caption beside the original. A flagged one says what's wrong, and offers a longer screen time if that would help. **Wall** plays them all together.
4. **Export** the keyframes of those that are ready, as JSON or CSV.

Your work is kept in the browser, and can be saved as a file. Press `?` for the keys.

## A list's header

The first line is a header if it has a heading for the name, and none of its cells is a screen time. Otherwise it's a caption like the rest.

| For | The known headings, best first |
|-|-|
| Name | Name, Full name, Speaker |
| Role | Role, Job title, Job, Position, Title |
| Screen time | Screen time, Duration, Length, Seconds, On screen, Secs, Frames, Time |

- A heading is matched without regard to case, or to a closing "(s)", "(sec)", "(secs)", "(seconds)", "(f)" or "(frames)". Of two that match alike, the first is taken, except that plain "Time" is always the last choice.
- Under "Frames", or a screen time's heading that ends in "(f)" or "(frames)", a bare number counts frames, and is "No time" unless it's whole. So `110` and `110.0` become `110f`. A timecode, or a time with its own unit, is read as anywhere else.
- A role or screen time that has no known heading is left empty. The one exception is a header of exactly three columns with the name first. There the role, and then the screen time, takes the first column that's left if it has no known heading.
- A line with more cells than its header is flagged "No time", since its columns may have slipped. But a decimal comma, as in `4,5`, is put back if the screen time is the last column, and the one before it isn't ignored.
- Before you accept a list, the paste dialog says which heading gives the name, the role and the screen time, which of those it found no column for, and which columns it ignores. You can retype a heading right there.

## The rules that it keeps

These are **proved**, for every template, screen time and header:

- A fixed part lasts exactly as many frames in every caption as in the original.
- A repeating part gets only whole cycles. What's left over is shorter than a cycle, and no property changes during it. Finding the part that a frame is in is only tested.
- A caption that's shorter than its entrance, reading time and exit is flagged, and so is one with less still time than reading time. One that has time for everything isn't flagged for its timing, as long as some part can stretch. Working out the reading time, the still time, and which parts are the entrance and exit, is only tested.
- A stretchable part that has a move never gets fewer frames than it was drawn with, and stretching it never shortens a move. Finding a part's moves is only tested.
- A ready caption's parts add up to exactly its screen time.
- The export is made from just the ready captions, each at its own length. Writing the files is only tested.
- Each flagged caption has a reason, and no ready one has.
- Outside a header of three columns with the name first, the name, role and screen time each get a column with a known heading, or none if there's no such heading. A line that's no longer than its header gets just those columns' cells, and every other column is listed as ignored. Telling a header from a caption, matching and ranking its headings, counting frames and the dialog's words are only tested.

These are **only tested**:

- On generated templates: fixed parts and cycles show the original's own frames, the still time matches a count of every frame, and the keyframes that are exported play back as the page shows them.
- On generated headers: each field gets the column and the unit that the rules above say, and the paste dialog names the same columns.
- On examples: text widths and overflow, reading lists and screen times, editing, undo, saving, and what the page draws.

## Smaller rules

- The entrance is the fixed parts at the start, and the exit is those at the end. Still time is all the frames between them in which the name and the role are at rest, fully wiped on, and at no less than half opacity and scale. Other layers may move.
- Reading time is the name's and role's characters at 15 a second, which you can change, and at least a second.
- A stretchable part that has a move never gets shorter than it was drawn, so draw it at its quickest.
- A repeating part may play no cycle. If none fits, it's held still throughout.
- Spare frames are shared among the flexible parts in proportion to their lengths. A short caption loses its still stretchable parts before it loses a cycle.
- A move never crosses from one part into the next. It begins at the keyframe before it, or at the start of its part if that's later.
- A caption overflows if, while it's being read, a text leaves the box that it must fit inside, or a text or anything tied to one leaves the middle 90% of the 1920 × 1080 picture.
- A box that's tied to an empty text isn't drawn.
- Text is measured by the browser, so widths depend on the fonts that it has. The page says if the font is missing.
- A screen time rounds to the nearest frame, and is at most ten minutes. Timecodes are non-drop. A new frame rate keeps each part's number of frames.
- Dragging a layer on the stage moves its whole path, or just the keyframe that the playhead is on.

## The exported keyframes

keyframes.json has the picture's size, the font, the `frame_rate` as a fraction, the ready `captions`, and the reasons for those `left_out`. Each caption has its `parts`, and its `layers` from front to back. A layer has its size, color and anchor, a `text` unless it's a box, and `keyframes` for each property:

    "x": [{"frame": 0, "value": 160},
          {"frame": 6, "value": 160, "bezier": [0.3333, 1, 0.6667, 1]},
          {"frame": 18, "value": 196}]

- A keyframe with a `bezier` moves to the next along that curve, as CSS's `cubic-bezier` does. One without holds its value.
- Frames count from 0. A move may arrive at `frames`, just after the last one that's shown.
- `x` and `y` place the anchor, which is halfway down the layer, in pixels from the top left. A text's `height` is its font size.
- `rotation` is in degrees clockwise. `wipe`, `scale` and `opacity` are percentages. An ease can overshoot, so keep all three from going below 0, and `wipe` and `opacity` from going above 100.

keyframes.csv has the same keyframes, one to a row. Neither is a video editor's own format, so importing one takes a script.

## The code

In site/src, rules/ has plain functions and their claims. Start with timing.stet and caption.stet. state/ has the vars, views/ has the markup, and tests/ has the page tests.

It uses Stet's look, data table, pagination, sortable list, panes, undo, uploads, icons, dialogs, toasts, tabs, menus, tooltips and shortcuts. It leaves out two parts:

- The data table's grid, since a click on a row opens that caption, which is then edited beside its picture.
- Zoomable, since a drag on the stage moves a layer, and overflow is judged against the whole picture.
