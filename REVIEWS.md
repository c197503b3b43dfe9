# Reviews

## 2027-01-08, at 09c2f56

Four bugs were found. None breaks the spec's three timing rules, or the rules for limits.

### What was tried

All of it was on the built page, in Chromium. No video editor was tried, and slow/largest.mjs wasn't run.

- 150 random templates with limits, at four frame rates, against a model written for this review. It agreed on which of 3,750 captions were flagged. For the 2,169 ready ones it agreed on each part's frames, on two animated properties in every frame of the JSON, and on the CSV's frames and values.
- About 5,700 random clicks, drags and entries, with reloads and reopened projects. Nothing panicked, and the work could always be read back.
- Odd and huge entries in Longest, and splitting a huge limit.
- About 40 lists and files: other separators, titles, stray quotes, a header twice, byte-order marks, other encodings, and Arabic, Chinese and emoji names.
- Two tabs, full storage, a project file cut short, replacing the work and getting it back, and replacing the list during a job of pictures.
- 2,000 captions, and 40 of ten minutes each. Pasting and exporting the JSON each took about two seconds or less.

### Bugs, worst first

The examples use Newsroom at 25 frames a second.

**1. A "Bad timecode" caption is offered a shorter screen time, which erases its good Out.** Paste this, whose In lacks a digit:

    Name,Role,In,Out
    Ann Lee,Cook,1:00:00:00,01:00:08:00

- Right: no screen time is offered. README.md offers "a longer screen time if that would help", and only the In is wrong. Mending it gives a Ready caption of 8 seconds.
- Seen: the one button beside "Bad timecode" is "Make it 2.40 s". Pressing it erases the Out, and the flag stays. Once the In is mended, the caption is Ready at 2.40 s, and is exported with an Out of 01:00:02:10.
- The same is offered for `01:00:00;00,01:00:08;00` while Drop-frame is off, and for an Out with no In. In that last case one press makes the caption Ready, with no place in the edit.

**2. One tab inside a cell makes a whole CSV file unreadable.** Open this file, where ⇥ is a tab:

    Name,Role,Duration,Notes
    Ann Lee,Cook,5,"see⇥page 2"
    Bo Yang,Vet,4,

- Right: Ann Lee for 5 seconds and Bo Yang for 4. It's valid CSV with a known header, and README.md says that CSV files work, and that the separator is a guess only without a header.
- Seen: three "No time" captions, each with a whole line for its name, such as `Name,Role,Duration,Notes`. Nothing points to the tab, which can't be seen. A stray tab after one name does the same.
- If every cell is quoted, as in `"Ann Lee⇥","Cook","5"`, the file is refused with "Line 2 can't be read. Check its quotation marks", though they're right.

**3. An unclosed quote is blamed on a later line that's correct.** Paste:

    Name,Role,Duration
    "Ann Lee,Cook,5
    Bo Yang,Vet,4
    Cy Tan,Vet,4
    Di Ray,"Head, Sales",4

- Right: it's refused with line 2's number, as README.md says, and as it is without the last line.
- Seen: "Line 5 can't be read. Check its quotation marks."

**4. A click on Fixed or Repeating is lost after typing a low limit.** In a window of 1400 × 850, select Underline and type 10 in Longest. Without pressing Enter, click Fixed or Repeating.

- Right: the limit is entered and the part changes its kind, as happens with 40.
- Seen: the limit is entered and its warning appears, but the part stays stretchable. It takes a second click.

### For the owner to decide

Each was seen, and may be deliberate. README.md states the rules behind 1 to 5.

1. **Should a limit under a moving part's Length be allowed?** With Underline's Longest at 10, `Ann Lee,Cook,10` is Ready with 25 frames there, "At its longest". The ticket says that no part of a ready caption is stretched past its limit. The Part tab warns of it, but Check and Export don't.
2. **Should a caption that's too long for the limits hold still instead of being left out?** In Documentary, a limit of 40 flags every caption over 80 frames (3.2 seconds) as "Can't stretch". So a limit is of little use in a template with one flexible part.
3. **Should a name that can't be read be Ready?** It is if its plate covers it, if it has no layer, or if it blinks and is still for one frame in eight. So is a name that's just a zero-width space, which README.md doesn't mention.
4. **Should words that rest during the entrance be judged for overflow?** A name that rests partly off the picture for the entrance's first 15 frames is Ready.
5. **Should one known word make the first line a header?** With `Ann Lee,Speaker,` above `Bo Yang,Cook,5`, Ann Lee is lost, and the one caption is named "Cook", and flagged. The dialog does say which columns it took.
6. **Should a cell that runs over several lines get a warning?** Between tabs, ditto marks in `Bo Yang⇥"⇥5` and `Cy Tan⇥"⇥6` make one Ready caption: Bo Yang, with the role "5 Cy Tan". Cy Tan gets none. Only the dialog's table shows it.
7. **Should a second header be obeyed?** Under `Name,Role,Seconds`, a later `Name,Role,Frames` becomes a flagged caption, and the 55 below it is taken as 55 seconds.
8. **Should one caption's download have its own `captions.edl`?** It has just that event, under the same name as the whole job's list. So unpacking a mended caption into the job's folder would replace the full list.

## 2027-01-08, at 1ce9041: a second look

Four more bugs were found, and none breaks the spec's three timing rules. The code hasn't changed since the review above, so its bugs and questions stand, and the numbers here go on from its own.

### What was tried

This one looked mostly at the Design screen, and at what the pictures really show. All of it was on the built page in Chromium. No video editor was tried.

- The number fields and their arrows, the diamonds, and dragging layers, keyframes and parts' ends, by mouse and keyboard. Escape during a drag, and Undo in a field and behind a dialog.
- 48 exported pictures from 12 random templates with turns, wipes, fades and scales of up to 2,500%. All matched Check.
- 13 odd texts in three fonts and sizes, with emoji, soft hyphens and control characters. Each was drawn within a pixel of its measured width.
- A drop-frame job across minute boundaries and up to 23:59:59;29, with names such as `../CON`, canceled and started again at once. Its folders and edit list were right.
- Saving a project and opening it twice, opening it with a byte-order mark, and opening keyframes.json by mistake. About 30 more lists, many with a title or drop-frame timecodes.
- slow/largest.mjs, which passed. Each job of 20,000 pictures took between nine and ten minutes on a busy machine.

### Bugs, worst first

The examples use Newsroom, at 25 frames a second unless they say otherwise.

**5. An Arabic or Hebrew role with a Latin word in it is drawn in the wrong order.** Paste this, whose role is "correspondent", "BBC", "in Cairo":

    Name,Role,Duration
    ليلى حسن,مراسلة BBC في القاهرة,5

- Right: the role's first word, مراسلة, is at the right-hand end, where its reader starts. The spec says "any text".
- Seen: that word is at the left-hand end, so the role reads "in Cairo BBC correspondent". The caption is Ready, and its exported pictures have the same order. Someone who can't read the script wouldn't notice.
- Check does the same with the Hebrew `מנכ״לית Intel ישראל`. A text that's all Arabic letters is right.

**6. Changing a Length with the field's arrows distorts the part's moves.** Select Entrance, in which the name fades in from frame 6 to 16 of 20. Press Length's down arrow eight times, by mouse or keyboard, to reach 12.

- Right: the fade keeps its proportion, and runs from 4 to 10, as it does when 12 is typed.
- Seen: it runs from 6 to 8. Eight presses of the up arrow then give a Length of 20 again, with the fade from 14 to 16. So a fade of ten frames has become one of two, in every caption, with no warning. Typing 12 and then 20 gives 7 to 17.
- The other layers' moves are distorted too, and so are those in a repeating part's "One cycle".

**7. A "No time" caption with a good In and Out is offered a shorter screen time.** This is like bug 1, under another flag, but here one press makes the wrong caption Ready. At 29.97 with Drop-frame on, paste:

    Name,Role,In,Out,Duration
    Ann Lee,Cook,01:00:00;00,01:00:08;00,00:00:08;00

- Right: it's "No time", as README.md says, but it isn't offered less than the 8 seconds of its place. README.md offers only "a longer screen time", and the In and Out are good.
- Seen: the one button is "Make it 2.17 s". Pressing it erases the Out, and the caption is Ready with an Out of 01:00:02;05.

**8. Typing a value and then pressing its diamond throws the value away.** The page opens on the Name layer at frame 54. Type 80 in Opacity and, without pressing Enter, click the empty diamond beside it.

- Right: frame 54 has a keyframe of 80. The panel says "Press a diamond to add a keyframe", and README.md says that a typed number counts on leaving its field. That's what happens with Y, which has no keyframes yet.
- Seen: Opacity goes back to 100, and there's no keyframe. A second click adds one of 100. X does the same, as it's animated too.

### For the owner to decide

Each was seen, and may be deliberate.

9. **Should a drop-frame screen time be read?** With Drop-frame on, a Duration of `00:00:08;00` is "No time", even beside an In and an Out that agree with it (see bug 7). So a list that's written all in drop-frame has every caption flagged.
10. **Should dropping two files on the paste dialog say that only one was taken?** The second's list is shown, and the first's is left out without a word.
11. **Should the Wall show the whole picture?** It shows a band 520 pixels high. With the role's Y at -400, and "The safe area only", a caption is Ready, but its role isn't on the Wall. README.md doesn't mention the band.
12. **Should each half of a split repeating part repeat by itself?** After splitting Pulse at frame 54, a ten-second caption plays the ripple's first 9 frames three times, and then its last 21 three times. The original looks the same as before, and the caption is Ready.
