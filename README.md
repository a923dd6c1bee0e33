# Gap Fitter

Gap Fitter is an editor for audio description, the narration that tells blind viewers what's on screen. You say when a short film's lines are spoken and what there is to see. The page fits your descriptions into the silences, and writes a timed script for the narrator.

It runs in the browser with no server. It's written in Stet, whose pages are experimental, and it has been tried only in Chromium.

## Starting it

Run this in the project's folder, and open the address that it prints.

    stet run --watch

The page opens on a sample film. Press `?` for its help and its keys. To put it on a host, run `stet release`, which writes the site to site/dist.

## From dialogue to script

1. Choose **New film**. It's a minute long, which you can change under Length.
2. Choose **Paste dialogue**, paste these two lines, and choose **Use these times**. SRT and WebVTT subtitles work too.

       0:04 - 0:07.5 Who's there?
       0:09 - 0:11 [Three slow knocks]

3. Skip **Scenes**, since this film has only one.
4. Go to **Events**, and choose **Mark event**. Set "Seen at" to `0:07`. Give it the long wording `Nell creeps to the door with a pan.` and the short wording `Nell creeps closer.`
5. Mark another event, and set its "Seen at" to `0:10`. Give it the long wording `A wolf.` and tick **Surprise**.
6. Go to **Script**, and choose **Copy**. You get this:

       Untitled film: audio description script
       Read at 160 words a minute. The film runs for 1:00.0, with no freezes.

       1. 0:11.0, for 3.3 s
          (After [Three slow knocks])
          Nell creeps to the door with a pan.

       2. 0:14.3, for 1.1 s
          A wolf.

The page prefers a long wording. Nell's won't fit before the knocks, so it waits for them, and the wolf follows it.

The film is refitted at each key, and as you drag an event along the timeline. **Play** runs a text preview, which the browser can also read aloud. You can print the script, or download it as text, CSV or WebVTT.

## Terms

- A **sound** is a line of dialogue, or a **protected sound** such as those knocks. A **silence** is any time with no sound.
- An **event** is something that a blind viewer would miss. It's essential, useful or extra, and its **description** is either of its two wordings.
- **Story order** goes by "Seen at". Events at the same moment go in the order that they were marked.
- A description's **reach** is the times at which it may start. It's near the event, unless you choose a "Start at".
- A **surprise** is an event that mustn't be given away, so it can hold a description's reach back.
- A **freeze** holds the picture so that the narrator can finish. **Film time** is the original's, and the script's **Start** times have the freezes cut in.
- A description's **room** is any stretch of silence in its scene that begins within its reach, after every earlier event's description and before every later one's.
- A **prompt** tells the narrator what they'll hear just before a line of the script.

## What is proved, and what is only tested

This command checks both, and needs Chromium.

    stet prove --thorough && stet test --thorough --scripts

A proof holds for every film and every paste, but only for a call that finishes. None says that the page never panics, or how long it takes. The proofs start from the film as it's stored, and stop at the script's lines and the preview's frames.

**These are proved.** The rules that they name are given under [The rules](#the-rules).

- **A paste that's taken loses no times.** Each line that [may hold times](#pasting-dialogue) gives one sound with those times, in order, and there are no other sounds. An offer to take lines as words lists every line that has a problem, whole and with its number, and the same holds for all its other lines. A list of clear rows is never refused. Adding the sounds to the film loses none of them, nor any that was there, unless you tick Replace.
- **A description never overlaps a sound or another description,** and ends within the film's length. It keeps to its reach and its scene, waits for a surprise, and has time for its words.
- **A freeze** keeps to its permission, its limit and its scene, and never splits a sound. There's none for a description that could do without it, with the others left where they are.
- **Every event appears once, in story order,** as placed, not fitting, or with no words yet.
- **No arrangement is better,** among those whose freezes are whole half seconds or as long as they can be.
- **A description is never left out when it has enough room.** The time that it lacks is right, and so is whether it's crowded out, and whether a scene change is in the way. That doesn't prove that shortening the others will help.
- **The script has one line for each placed event,** in order, with its own words in the wording that was fitted. Each other event has one omission, with its own name, time and time lacking. Each line carries its scene, and just the first line of each scene is marked for a heading.
- **The script is safe to read at its Start times,** once each freeze is cut in where its note says. No line overlaps a sound or another line, or runs past the end. Each keeps to its reach and its scene and waits for a surprise, and no freeze splits a sound.
- **The preview** never has the narrator and the soundtrack together. It never narrates a surprise before its moment, a description before its "Start at", or an event over another scene's picture. The event that's "On screen" is never of another scene, or still to come.
- **Marking or retiming a scene change** never gives two the same time, and a "Start at" is refused just when it's past the film's end.

**These are only tested.**

- **How each line of a paste is read,** since the proof takes that on trust and doesn't know what a subtitle file is. Tests cover splitting the lines, reading and rounding times, keeping the words, spotting doubtful rows, which lines get the offer, and the advice for a refusal. They check that good SRT and WebVTT are taken or get the offer, that a subtitle's words never become another sound, and that the dialog lists the whole offer and waits for the press.
- **Counting the words** of a wording.
- **That the proof's order of preference is the one below.** The search is compared with two slow models that share no code with it. One tries every arrangement of a tiny film, and the other takes realistic films at any settings.
- **Which reason a description is given** for being left out, and that cutting it to the advised number of words gets it placed.
- **The prompts,** the scenes' names and numbers, and the words of the headings and the freeze notes.
- **The downloads.** Each kind is read back for generated films, its freezes are cut in, and the rules are checked a tenth of a second at a time.
- **That the preview plays each line and each sound,** and lights each word, when the script says, and that "On screen" has the latest event.
- **Reading a time that you type, storing an edit, and Undo.** Runs of edits are made in Chromium, and undone by the buttons and the keys.
- **Saving, and which files open.** Tests check that older copies give the downloads that they gave then, that no two scene changes share a time, and that the film's length can't cut anything off.
- **All that the page draws.** Tests read the figures and the timeline back, against answers worked out by hand.
- **Reading aloud,** against a fake voice. Nobody has listened to it, and a browser's voice only roughly keeps to the speaking rate.

## The rules

### Times and the film's length

- Times are in tenths of a second, up to three hours. A paste or a move that would go past that is refused, and told so.
- Sounds are rounded outward, and events, scene changes and "Start at" are rounded later, so rounding can't break a rule.
- A dot is a decimal point, so "1.05" is read as seconds, and not as 1:05.
- The film grows to hold a sound, an event, a "Seen until" or a scene change that's put past its end, and the page warns of it. A "Start at" past the end is refused instead.
- The film shrinks only by Undo or by setting its length, which can't cut any of those five off.

### Pasting dialogue

A paste is SRT, WebVTT or a plain list of rows. Words in [brackets] become a protected sound, and you can protect others by hand. What you type in the dialog is kept until it's used or canceled, or the page is reloaded.

**A paste is all or nothing.** A line that can't be read has to be mended first, since it would otherwise be talked over. A line **may hold times** if it does any of these:

- It has `-->`.
- It begins with a start and a later end.
- It has two clock times with only marks or "to" between them. A time right after `<` doesn't count, since WebVTT has word tags such as `<00:01.500>`.
- It begins with a time such as 00:05.000, and has two times to the thousandth of a second. "0:05,000" and "5.000" are such times, but "5,000" and a whole word tag aren't.

The other rules say how lines are read:

- **A clear row** begins with a start and a later end, and has no `-->` and no other numbers that could be taken for times. Blank lines may stand between rows.
- **A line that could be read two ways is refused.** That's a numbered row, a row with a second pair of times or of rising numbers, or an end time that runs on, such as "0:07;9". It's also a subtitle's line or name, or a comment, that could be a row, such as "2 to 3 days" or "Open 9:00 to 17:00". Only WebVTT may name its subtitles.
- **"Take these lines as words" is offered** if every problem is such a line under a subtitle's times, as "1, 2, 3, go!" is. They're then read as the subtitle's other words are, so styling is removed and brackets mark a protected sound. There's no offer if one has two times to the thousandth, since that's a subtitle with a broken arrow.
- **Some lines are taken for words without asking,** under a subtitle's times, in a WebVTT name or comment, or on a NOTE line, since real dialogue looks the same. They have plain seconds after a word ("NELL 5 - 7"), or seconds that run backward ("9 to 5"), or just one time. So leave an empty line between a subtitle and a row.
- **A line of only spaces doesn't end a subtitle,** unless what comes next is another subtitle, with or without its number or name, or a comment. A line such as "NOTE TO SELF" is taken for words there if the subtitle has none yet, or if a line below it could be a row. Anywhere else, a line of only spaces is an empty line.
- **Four escapes are decoded:** `&amp;`, `&lt;`, `&gt;` and `&nbsp;`. Any other, such as `&lrm;`, `&#39;` or `&quot;`, stays as it was written.

### Scenes

- You mark a scene change at the playhead, by the button or the S key, and can then name, retime or delete it. A film with none shows no scene names, headings or column.
- Two changes can't share a time, even in a file that you open. One at 0:00 only names the first scene.
- An unnamed scene goes by its position, as "Scene 2". Names are never spoken.
- An event belongs to the last scene that began at or before its "Seen at", however long it lasts.
- A description starts no earlier than its event's scene, and the picture under it, breath included, ends no later than the next change. It may touch either edge.

### Speaking time

- A description takes the time for its words at the speaking rate, and then a breath. The breath is 0.3 s, unless you change it under Limits.
- Spaces and marks separate words, except for a hyphen or an apostrophe.
- A word that has digits, in any script, counts as one word for each digit, and its letters add nothing. So "1984" is four words and "25-year-old" is two.
- Marks that stand alone take no time if they're dashes, dots, commas, colons, semicolons, quotes, brackets, "?" or "!". Any other sign, such as "&", may be spoken, so it counts as a word.
- A wording that has only silent marks is treated as empty. Any other is shown and spoken as it was written.

### Reach

- A description may start from 2 s before its event's "Seen at" to 5 s after the event is last seen. You can change both under Limits.
- **"Seen until"** is for an event that stays on screen, so that its description can wait for a later silence. It's later than "Seen at" by at most a minute, and clearing it makes the event an instant again. Only the limit on starting after an event is counted from it.
- **"Start at"** is a film time that replaces the usual reach. The description starts exactly then, or is left out. Clearing it lets the page choose again.
- Every other rule holds for a "Start at". A time that's in a sound, outside the scene or ahead of a surprise is taken, but the description is left out. Of two that would be heard out of story order, one is left out.
- The event list shows a "Start at". For the selected event, the timeline marks it in place of the shaded reach, whether or not the description fits. The script doesn't mention it.
- Moving an event keeps how long it lasts, and leaves its "Start at" as it is. An arrow key that's held down stops when "Seen until" reaches the film's end.

### Surprises

- A surprise's description never starts before its "Seen at". Nor does that of any event at or after the surprise, which could give it away just as well.
- They also wait for the end of any sound that has begun by the surprise's "Seen at".
- They don't wait for a sound that begins later, even by a tenth, so a freeze can put the words ahead of it. Mark "He shoots her" at the shot.

### Freezes

- The picture freezes only for an event that allows it. The freeze comes at the end of the description, and grows by half a second at a time.
- The limit is 3 s for each description, unless you change it under Limits. So three descriptions can hold one picture for 9 s. The script then has three notes for the same film time, and each has to be cut in.
- A freeze never splits a sound. Two sounds that touch count as one, whatever their kinds, though they stay separate in the list. Their join isn't a silence, and nor is a scene change.
- A gap of a tenth is a silence, and the picture may freeze at the film's very start and very end.
- A freeze right at a scene change holds the picture of the description's own scene, and its note says "before the scene change" or "after the scene change".

### The best arrangement

The page prefers these, in this order:

1. It places the most essential events, then the most useful ones, and then the most extras.
2. It freezes for the least time. So a freeze is never used just to make room for a long wording.
3. It uses the most long wordings, by importance. To insist on a long wording, clear the short one.
4. It starts each description as close to its "Seen at" as it can.

A "Start at" has no priority, and its wording and any freeze are chosen as for any other. With all else equal, it loses to a description that's closer to its own event. Make it more important to keep it.

### When a description is left out

**The time that it lacks** is the time for its quickest wording, less its longest room, less any freeze that it's allowed. With no room at all, it lacks all of its time. With a "Start at", the room is counted from that time on. The other descriptions are left in place for this, so cutting that much is enough, and less may do if they can move.

Its explanation names any "Start at", and gives the first of these reasons that applies:

1. **It would be out of story order.** The explanation names the other description and its start, and advises changing a time or an importance.
   - One that has a "Start at" is out of order if an earlier event's description starts after that time, or a later one's before it.
   - Any other is if another's "Start at" is on the wrong side of where it would start by itself, and cutting that one to a word wouldn't make room.
   - This is never the reason for a description that has no silence even by itself, such as one whose "Start at" is inside a sound.
2. **Its longest room is too short.**
3. **It has no room.** For a "Start at", the explanation says why. The time is outside the scene, or it's ahead of a surprise, or an earlier description is still being spoken, or there's no silence then.

A description is **crowded out** if it would fit by itself. Unless it's out of story order, the advice is then to shorten the others. **A scene change is in the way** if it wouldn't fit even by itself, but would by itself with no changes.

### The script and its prompts

- The script gives each line's Start time, and its film time too. WebVTT has only the first.
- Each scene's lines are headed with its name and the film time at which it begins, and a scene with no lines has no heading. WebVTT has the headings as notes. The CSV has a last column, "Scene", which covers what's left out too.
- **A prompt** names the sound that ended up to 2 s before a line.
- There's no prompt if its words have already been heard, whole and one after another, since the narrator last spoke. That's anywhere in an earlier sound, earlier in the same one, or running from one sound into the next. Capitals, marks and a speaker's name don't count. A sound with no words gives no prompt after another like it.
- **A speaker's name** is up to four capitalized words that begin a sentence and end at a colon, as in "NELL: oh" or "Old Tom: Oh". So "Listen: Run!" is taken to have one. What only might be a name, as in "Old man: run!" or "Look: a cake", is read whichever way drops the prompt.

### The preview

- It names the scene whose picture is showing, in a freeze too. "On screen" names the latest event of that scene, even after its "Seen until".
- An event that's marked during a freeze before a scene change goes a tenth before the change, in the scene that's showing.

### Undo

- One Undo takes back just your latest edit. Ctrl+Z does what the button does, in a field too, and Ctrl+Shift+Z or Ctrl+Y does what Redo does.
- **An edit** is all that you do in one field or control before you leave it, such as typing a wording or nudging a pin. A finger leaves a slider when it's lifted. Each time that's entered is an edit of its own.
- If you've typed a time and haven't entered it, that's all that the keys take back and bring back. During a drag, Ctrl+Z only abandons the drag.
- In a dialog the keys never change the film. There, and from the browser's menus, Undo only takes back typing in the field that has the cursor.

### Saving

The browser keeps one film at a time. Choose Save a copy to keep another, or to pass it on. Open refuses a file that lacks a length, a list of sounds or a list of events.

## Known limits

- Replace also removes the sounds that were protected by hand.
- A line of only spaces ends a WebVTT comment, so a line below it that looks like a row becomes a sound.
- A hyphenated word is timed as one, however long it is.
- Languages without spaces aren't timed properly. A Japanese sentence that has no punctuation counts as one word, so the narrator would overrun.
- Two descriptions with the very same "Start at" are explained as crowding, though shortening doesn't help.
- A printed line may be split across two pages, and on a phone the script's words can be cramped.
- Clicking Undo while a field holds a bad time shows the refusal, and takes back the edit before it.

## The code

It's all in site/src, with each file's tests and styles beside it. The main claims are in subtitles.stet, plan.stet, script.stet and playback.stet, and the longer proofs are in site/src/proofs. The proofs folder at the top is the prover's own.

| Part | Files |
|-|-|
| What's entered | timecode, spacing, pace, film, scenes, timings, subtitles, example |
| The fitting, in order | silences, cues, merit, search, shortfall, plan |
| What comes of it | reasons, playback, cut, prompts, script, exports |
| The page's state | project, edits, player |
| The views | app, and the rest |
| What the tests share | samples.tests, helpers.tests |

In the code, a `cue` is a placed description, and a `change` is a scene change. An `update` alters the film once, and an edit is the updates that one Undo takes back.

The page uses Stet's look, data_table, undo, uploads, icons, dialog, menus, tabs, toasts, tooltips and shortcuts. It leaves three things that might have fitted:

- data_table's groups go by a column's value and can be folded away. Two scenes may share a name, and every line has to be printed, so the script's headings are rows of its own.
- extra/zoomable scales a picture both ways, where the timeline has to stretch only its time and keep its text the same size.
- extra/panes keeps its panes side by side, where these have to stack on a phone and on paper.
