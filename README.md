# Gap Fitter

An editor for audio description, the narration that tells blind viewers what's on screen. You say when a short film's lines are spoken and what there is to see, and it fits your descriptions into the silences. It runs in the browser with no server, and opens on an example.

It's written in Stet. Stet's pages are experimental, and this one has been tried only in Chromium.

    stet run --watch    # serves it, and prints its address
    stet release        # writes the site to site/dist
    stet prove --thorough && stet test --thorough --scripts

## Using it

1. **Soundtrack.** Choose New film and set its length. Paste SRT or WebVTT subtitles, or lines such as `0:04 - 0:07.5 Who's there?`. Words in [brackets] become a protected sound, and you can add others by hand.
2. **Scenes.** Mark each scene change at the playhead, by the button or the S key, and then name, retime or delete it. Each description is kept in its own scene. A film needn't have any.
3. **Events.** Mark each thing that a blind viewer would miss, and write a long and a short wording. If it stays on screen, give it a "Seen until", and its description can wait for a later silence. Say how important it is, whether it's a surprise, and whether the picture may freeze for it. If you know just where its description belongs, give it a "Start at". The film is refitted at each key, and as you drag an event along the timeline.
4. **Script.** Play the text preview, which the browser can also read aloud. Then print the narrator's timed script, or download it as text, CSV or WebVTT.

The browser keeps one film at a time. Save a copy to keep another, or to pass it on. Open refuses a file that lacks a length, a list of sounds or a list of events. Press `?` for the keys.

## Undo

- **One Undo takes back just your latest edit.** Ctrl+Z does what the button does, in a field too, and Ctrl+Shift+Z or Ctrl+Y what Redo does.
- **An edit** is all that you do in one field or control before you leave it, such as typing a wording or nudging a pin. A finger leaves a slider when it's lifted. Each time that's entered is an edit of its own.
- **A time that you haven't entered yet** is all that the keys take back and bring back. During a drag, Ctrl+Z only abandons the drag.
- **In a dialog the keys never change the film.** There, and from the browser's menus, Undo only takes back typing in the field that has the cursor.

## Scenes, and events that last

- **An event belongs to the last scene that began at or before its "Seen at",** however long it lasts. Its description starts no earlier than that scene, and the picture under it, breath included, ends no later than the next change. It may touch either edge.
- **Two changes can't share a time,** and one at 0:00 only names the first scene. An unnamed scene goes by its position, as "Scene 2". Names are never spoken.
- **A change isn't a silence,** so it never lets the picture freeze within a sound or at a join. A freeze right at a change holds the picture of the description's own scene, and its note says "before the scene change" or "after the scene change".
- **The time lacking** counts only silence in the event's scene. A scene change is said to be in the way when the description wouldn't fit even by itself, but would by itself with no changes.
- **"Seen until"** is later than "Seen at" by at most a minute, and clearing it makes the event an instant again. Only the limit on starting after an event is counted from it. The limit on starting before, closeness, story order and a surprise's moment go by "Seen at".
- **Moving an event** keeps how long it lasts, so it can lengthen the film. A move that would take it past three hours is refused, and an arrow key that's held down stops when "Seen until" reaches the film's end.
- **The script** heads each scene's lines with its name and the film time at which it begins, and a scene with no lines has no heading. The CSV has a last column, "Scene", and WebVTT has the headings as notes. The CSV gives the scene of what's left out, too.
- **The preview** names the scene whose picture is showing, in a freeze too, and "On screen" names the latest event of that scene, even after its "Seen until". An event that's marked during a freeze before a change goes a tenth before the change, in the scene that's showing.
- With no scene changes there's no heading, column or name.

## Choosing when a description starts

- **"Start at" is a film time,** read as "Seen at" is. The description starts exactly then, or is listed as not fitting. The limits on starting before and after an event don't apply to it. Clearing it lets the page choose again, and moving the event leaves it as it is.
- **Every other rule still holds.** A time that's in a sound, outside the event's scene or ahead of a surprise is taken, but the description is listed as not fitting, and the explanation says why. Story order still goes by "Seen at", so of two descriptions that would be heard out of order, one is left out.
- **It has no priority.** Its wording and any freeze are chosen as for any other, and it can be crowded out. Closeness still goes by "Seen at", so with all else equal, it loses to a description that's nearer its own event. Make it more important to keep it.
- **What it lacks** is counted from that time on, and the explanation names the time.
- **When two are out of story order,** the explanation of the one that's left out names the other and its start, and advises changing a time or an importance. One that has a "Start at" is out of order if an earlier event's description starts after that time, or a later one's before it. Any other is if another's "Start at" is on the wrong side of where it would start by itself, and cutting that one to a word wouldn't make room. Anything else is crowding, where the advice is to shorten. A time that's inside a sound is told that there's no silence then, whatever the order.
- **A time past the film's end is refused,** so the film doesn't grow for it. The film's length can't be set to cut one off.
- **The event list** shows the time, and the timeline marks it for the selected event in place of the shading, whether or not the description fits. The script doesn't mention it.

## The rules, and what's proved

These are proved for every film and every paste. A proof covers a call that finishes. None says that the page never panics, or how long it takes. The proofs start from the film as it's stored, so reading a time that you type, and storing an edit, are only tested.

**The paste** (site/src/subtitles.stet)

- A paste is all or nothing. If it's taken, each line that may hold times gives one sound with those times, in order, and there are no other sounds.
- "Take these lines as words" is offered only if every problem is a line that could be times or words. The offer lists each of them, whole and with its number, and the rule above holds for all the other lines.
- A plain list is never refused if each line is blank or a clear row. A clear row begins with a start and a later end, and has no `-->` and no other numbers that could be taken for times.
- Adding a paste's sounds to the film loses none of them. Nor does it lose any that was there, unless you tick Replace.

A line may hold times if it does any of these:

- It has `-->`.
- It begins with a start and a later end.
- It has two clock times with only marks or "to" between them. WebVTT's `<00:01.500>` tags don't count.
- It begins with a time such as 00:05.000, and has two times to the thousandth of a second.

The proof takes each line's reading on trust, and doesn't know what a subtitle file is. So these are only tested:

- Splitting the text into lines, reading and rounding a line's times, keeping its words, and spotting a row number or a second pair of times.
- That good SRT and WebVTT are taken or get the offer, and that a subtitle's words never become another sound, with or without lines of only spaces.
- That the offer is only for lines under a subtitle's times, and never for a broken arrow, and that the dialog shows the whole list and waits for the press.

**The plan** (site/src/plan.stet), from which the timeline, the preview and the script are all drawn

- A description never overlaps dialogue or a protected sound, and ends within the film's length as it's set.
- It lies within its event's scene, and so does any freeze that it has, at the scene's edge at most.
- A surprise's description never starts before its event. Nor does that of any event at or after the surprise, which could give it away just as well. They also wait for the end of any sound that has begun by the surprise's "Seen at". They don't wait for one that begins later, even by a tenth, so mark "He shoots her" at the shot.
- Every event appears in the plan once, in story order: placed, not fitting, or with no words yet. Events at the same moment keep the film's order. No two descriptions overlap.
- A description that has a "Start at" never starts at any other time. Any other starts within the limits before "Seen at" and after "Seen until". The times at which it may start are its reach.
- Each description has time for its words at the speaking rate. Counting the words is only tested.
- The picture freezes only for an event that allows it, for no longer than the limit for each description, and never in the middle of a sound or between two that touch. It never freezes for a description that could do without it, with the others left where they are.
- No arrangement is better, in the order of preference given below. That's among those whose freezes are whole half seconds, or as long as they can be.
- A description is never listed as not fitting when its scene has room for it, within its reach and between its neighbors: after every earlier event's description, and before every later one's.
- What it lacks is the time for its quickest wording, less the longest such room, less any freeze that it's allowed. With no room at all, it lacks all of its time.
- It counts as crowded out just when it would fit by itself. That doesn't prove that shortening the others will help. Telling crowding from being out of story order is only tested.
- A scene change is said to be in the way just when the description wouldn't fit by itself, but would with no changes.

**The script** (site/src/script.stet) **and the preview** (site/src/playback.stet)

- Each placed event has one line, in order, with its own words in the wording that was fitted. Each other event has one omission, with its own name, time and shortfall.
- The rules hold at the Start times, in the film with the script's freezes cut in. No line overlaps a sound or another line, or runs past the end. No freeze splits a sound, or parts two that touch. Each line starts with the picture at its "Start at", or else near its event, and not before a surprise, or a surprise's sound, that it has to wait for.
- In that film, each line is read wholly within its event's scene, if a freeze that's noted as before a change is cut in before it, and any other there after it. Each line carries that scene, and just the first line of each scene is marked for a heading.
- The preview never has the narrator and the soundtrack together, a surprise narrated before its moment, or an event narrated over another scene's picture. It never narrates a description before its "Start at". That it plays each line at all, and begins it on time, is only tested.
- The event that's chosen for "On screen" is never of another scene, or still to come.
- The proofs stop at the script's lines and the preview's frames, before they're drawn or written to a file.

These are only tested:

- The downloads. Each kind is read back for generated films, its freezes are cut in, and the rules are checked a tenth at a time.
- The script's prompts, and that none names words that have been heard since the narrator last spoke.
- That the preview plays each sound, and lights each word, when the script says.
- The scenes' names and numbers, the words of the headings and the freeze notes, and that "On screen" has the latest event.
- That no two scene changes share a time in a file that opens. It's proved that marking or retiming one can't make them.
- The reason that's given when nothing can start at a "Start at", and that the film's length can't cut one off. It's proved that choosing one is refused just when it's past the film's end.
- That older copies give the downloads that they gave then.
- Which files open, and the advice that a refused paste gets.
- That cutting a description to the advised number of words gets it placed.
- That the proof's order of preference is the one below. The search is compared with two slow models that share no code with it: one tries every arrangement of a tiny film, and the other takes realistic films at any settings.
- That one Undo takes back just the latest edit. Runs of edits are made in Chromium, and undone by the buttons and the keys.
- Playing, saving and all that the page draws. Page tests read the figures and the timeline back, against answers worked out by hand.
- Reading aloud, against a fake voice. Nobody has listened to it, and a browser's voice only roughly keeps to the speaking rate.

## What was decided

The brief leaves these open. Some of them are limits, which a volunteer has to work around.

- **The best arrangement** places the most essential events, then the most useful ones, and then the most extras. After that it freezes for the least time, then uses the most long wordings, by importance, and last keeps closest to the events. So a freeze is a last resort, and is never used just to make room for a long wording. To insist on a long wording, clear the short one.
- **Near** means starting from 2 s before the event to 5 s after it's last seen, for an event with no "Start at". That, the longest freeze for a description (3 s) and the breath after each description (0.3 s) are under Limits.
- **A freeze** comes at the end of its description, and grows by half a second at a time. The script gives each start with the freezes cut in, and in the original film too. WebVTT has only the first.
- **The limit on a freeze is for each description.** Three that may freeze can hold one picture for 9 s at a limit of 3 s. The script then has three notes for the same film time, and each has to be cut in.
- **A surprise waits only for sounds that have begun by its moment,** and later events wait with it. If the bang comes a few tenths later, a freeze can still put the words first, so mark the surprise at the bang.
- **Two sounds that touch are one unbroken sound,** whatever their kinds, though they stay separate in the list. The picture never freezes at their join, and it isn't a silence in the time lacking. A gap of a tenth is a silence, and the picture may freeze at the film's very start and very end.
- **The time that a description lacks** is measured with its neighbors left in place. Cutting that much is enough, and less may do if they can move.
- **A prompt** names the sound that ended up to 2 s before a line. There's none if its words have already been heard, whole and one after another, since the narrator last spoke. That's anywhere in an earlier sound, earlier in the same one, or running from one sound into the next. Capitals, marks and a speaker's name before a colon don't count. A sound with no words gives no prompt after another like it.
- **A speaker's name** is up to four capitalized words that begin a sentence and end at a colon, as in "NELL: oh" or "Old Tom: Oh". So "Listen: Run!" is taken to have one. What only might be a name, as in "Old man: run!" or "Look: a cake", is read whichever way drops the prompt.
- **The film grows** to hold a sound, an event, a "Seen until" or a scene change that's put past its end, and the page warns of it. It doesn't shrink again, except by Undo or by setting its length, which can't cut any of them off.
- **Times are in tenths of a second,** up to three hours. A paste with a later time is refused, and told so. Sounds are rounded outward, and events and scene changes later, so rounding can't break a rule. Events at the same moment go in the order that they were marked.
- **A dot in a time is a decimal point,** so "1.05" is read as seconds, and not as 1:05.
- **Speaking time** goes by the number of words. Spaces and marks separate words, except for a hyphen or an apostrophe. A word that has digits, in any script, counts as one word for each digit, and its letters add nothing, so "1984" is four and "25-year-old" is two. It's still shown and spoken whole, as it was written.
- **Marks that stand alone** take no time if they're dashes, dots, commas, colons, semicolons, quotes, brackets, "?" or "!". Any other sign, such as "&", may be spoken, so it counts as a word. A wording that has only silent marks is treated as empty, and any other is shown as it was written.
- **Languages without spaces aren't timed properly.** A Japanese sentence that has no punctuation counts as one word, so the narrator would overrun.
- **A paste is all or nothing.** A line that can't be read has to be mended first, since it would otherwise be talked over. So does one that could be read two ways, unless it's offered as words (below). That's a numbered row, a row with a second pair of times or of rising numbers, an end time that runs on ("0:07;9"), or a subtitle's line or name or a comment that could be a row, such as "2 to 3 days" or "Open 9:00 to 17:00". Only WebVTT may name its subtitles. What's typed in the dialog is kept until it's used or canceled, or the page is reloaded.
- **Four escapes are decoded** in any paste: `&amp;`, `&lt;`, `&gt;` and `&nbsp;`. Any other, such as `&lrm;`, `&#39;` or `&quot;`, stays in the words as it was written.
- **The volunteer can say that a subtitle's lines are words,** such as "1, 2, 3, go!". If every problem in a paste is a line under a subtitle's times that could be times or words, the dialog shows them all, and "Take these lines as words" takes the paste. They're then read as a subtitle's other words are, so styling is removed and brackets mark a protected sound. There's no offer if one of them has two times to the thousandth of a second, since that's a subtitle with a broken arrow. "0:05,000" and "5.000" are such times, but "5,000" and WebVTT's word tags aren't.
- **Some lines are taken for words,** under a subtitle's times, in a WebVTT name or comment, or on a NOTE line, since real dialogue looks the same. Those are lines whose plain seconds come after a word ("NELL 5 - 7") or run backward ("9 to 5"), and lines with just one time. So leave an empty line between a subtitle and a row.
- **A line of only spaces doesn't end a subtitle,** unless what comes next is another subtitle, with or without its number or name, or a comment. A line such as "NOTE TO SELF" is taken for words there if the subtitle has none yet, or if a line below it could be a row. Anywhere else, a line of only spaces is an empty line.

## Known limits

- Replace also removes the sounds that were protected by hand.
- A hyphenated word is timed as one, however long it is.
- A printed line may be split across two pages, and on a phone the script's words can be cramped.
- A line of only spaces ends a WebVTT comment, so a line below it that looks like a row becomes a sound.
- Two descriptions with the very same "Start at" are explained as crowding, though shortening doesn't help.
- Clicking Undo while a field holds a bad time shows the refusal, and takes back the edit before it.

## The code

It's all in site/src, with each file's tests and styles beside it. The longer proofs are in site/src/proofs. The proofs folder at the top is the prover's own.

| Part | Files |
|-|-|
| What's entered | timecode, spacing, pace, film, scenes, timings, subtitles, example |
| The fitting, in order | silences, cues, merit, search, shortfall, plan |
| What comes of it | reasons, playback, cut, prompts, script, exports |
| The page's state | project, edits, player |
| The views | app, and the rest |

It uses Stet's look, data_table, undo, uploads, icons, dialog, menus, tabs, toasts, tooltips and shortcuts. The script's headings are rows of its own, since data_table's groups go by a column's value and can be folded away, where two scenes may share a name and every line has to be printed. Two parts that might have fitted were left. extra/zoomable scales a picture both ways, where the timeline has to stretch only its time and keep its text the same size. extra/panes keeps its panes side by side, where these have to stack on a phone and on paper.
