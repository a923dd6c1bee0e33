# Reviews

Nothing in the two reviews below is still open. The owner chose to keep WebVTT's other escapes, and all that the questions ask about, as they are. The other six bugs are fixed.

## 2027-01-08, at e5b04e2

I drove the built page in Chromium with real keys and clicks. I tried about 35 pastes, typed and refused times, dragging, undo, two tabs, full and blocked storage, replacing a film and opening its copy, a copy cut short, odd text in each download, printing, playing and a phone's width. For 600 generated films with scenes, surprises, freezes and "Start at", the script on the page kept every placing rule, and was as good as the best that a separate slow model found. A key took about 0.2 s with 1,800 events in three hours, and 0.9 s with 100 minute-long events at the widest limits. I didn't listen to the voice.

### Bugs

**1. A line of only spaces in a WebVTT subtitle gets the file refused, or makes up a sound.** Paste this, where `␣` is one space:

    WEBVTT

    00:01.000 --> 00:03.000
    ␣
    10 to 50 people came.

- Right: one line of dialogue, from 0:01 to 0:03, or the offer to take its words that's made without the `␣` line. Only an empty line ends a WebVTT subtitle, and Chromium's own reader takes such a file. YouTube's automatic captions have these lines. README.md says that WebVTT is accepted, and that a subtitle's words never become another sound.
- Seen: "Found 2 lines of dialogue", with no warning. The film gets a wordless sound from 0:01 to 0:03, and "people came." from 0:10 to 0:50. An event at 0:20 with "Boats at anchor." then lacks 1.5 s.
- With "Who's there?" as the words, the paste is refused, with no offer: "Line 5 needs a start and an end". That's the usual outcome, so each such subtitle has to be mended by hand.

**2. When a "Start at" puts two descriptions out of story order, the advice is to shorten them, which can't help.** Take a one-minute film with no sounds. An essential event at 0:10 has "Boats." and a "Start at" of 0:40. A useful one at 0:15 has "Tom leaves."

- Right: Tom is left out, as README.md says. His explanation should say that the boats come first in the story and start at 0:40, since only changing that, an event's time or its importance will place him.
- Seen: "No silence is free near the event. It would fit but for the descriptions around it, so try shortening those." Nothing is heard within 24 s of him, the other description is already one word, and nothing in his explanation points to the "Start at". Events at 0:20 and 0:25 are told the same.
- Where the event with the "Start at" is the one left out (both useful, "Start at" 0:25), its explanation does name story order, but still says "try shortening those".

**3. A mark with a space on each side is timed as a word.** There's dialogue from 0:00 to 0:10 and from 0:11.5 to 1:00, and an event at 0:10 has "Boats — at anchor."

- Right: three words, 1.5 s, starting at 0:10.0, as "Boats—at anchor." does. README.md says that spaces and marks separate words.
- Seen: "4 words", "lacks 0.3 s" and "There's time for 3 words", and it's left out. "Tom … waits …" counts as four words, and the French "Quoi ? « Bonjour » !" as six. It errs on the safe side, so nothing is talked over.

### For the owner to decide

README.md gives the first six as decisions. I tried each, and each could hurt someone.

1. **Should a "Start at" lose for being far from its event?** With no sounds, "Boats at anchor." at 0:10 with a "Start at" of 0:25 is left out in favor of an equally important event at 0:15. If it's made essential, every less important description that it jumps is left out instead.
2. **Should a surprise wait for a sound just after it?** "He shoots her." is a surprise at 0:10 that may freeze, and the shot is at 0:10.2. The picture freezes at 0:10.0, and the words come before the shot, with no warning.
3. **Should a row right under a subtitle be queried?** "NELL 5 - 7 There" is taken for that subtitle's words, so 0:05 to 0:07 can be talked over.
4. **Should a language without spaces get a warning?** A Japanese sentence of 23 characters gets 0.7 s, and is said to fit a silence of 0.8 s.
5. **Should freezes in one gap share the limit?** Three descriptions hold one picture for 9 s at a limit of 3 s.
6. **Should a gap of a tenth be enough for a freeze?** Those 9 s go between two lines that are 0.1 s apart, which may be halves of one sentence.
7. **Should a printed line be kept on one page?** In a script of 100 lines, line 13's time and prompt ended page 1, and its words began page 2.

## 2027-01-09, at 1598eb3

The code hasn't changed since the review above, so its bugs stand, and I looked elsewhere. I drove the built page in Chromium with real keys, clicks and touches. I tried the Undo key inside fields, leaving a time half typed, retiming rows in a long soundtrack, keys during a drag, double clicks, accents and control characters through a reload, copies edited by hand, prompts after lines that repeat, and about 60 more pastes, with WebVTT's headers, styles, regions, names and escapes. A script of 150 lines printed whole, and one printed dark on white from dark mode. For 80 generated films with freezes and scene changes, the preview narrated at just the script's times, tenth by tenth, and never over a sound. A file of 3,500 subtitles was read and added in about 4 s. I checked what's sent to the voice, but didn't listen to it.

### Bugs

**1. Ctrl+Z right after adding a sound, an event or a scene change undoes some earlier typing instead.** In a new film, paste `0:04 - 0:07 Who's there?`, and mark an event at 0:07 with "Boats at anchor." On Soundtrack, correct the line's end by typing `0:09.5` and Enter. Choose "Protect a sound", press Ctrl+Z, and go to Script.

- Right: the new sound goes and nothing else changes, as with the Undo button. The help gives Ctrl+Z as Undo. The boats start at 0:09.5.
- Seen: the new sound stays, and the line's end goes back to 0:07.0 and is saved, with no message. The script starts the boats at 0:07.0, over the dialogue. The Undo button brings the correction back, if its loss is noticed.
- Likewise, press S, type "Kitchen", move the playhead, and press S and then Ctrl+Z. The second change stays, and "Kitchen" is erased. Or type a title, mark an event and press Ctrl+Z. The event stays, and the title goes back to what it was.

**2. A prompt names words that have already been heard, if their punctuation or capitals differ.** Paste these, and mark a surprise at 0:10 with "The cake explodes."

    0:04 - 0:06 Happy birthday to you,
    0:08 - 0:10 Happy birthday to you.

- Right: no prompt, as when both lines end with a period. README.md says that there's none if the same sound has already come since the narrator last spoke, and nobody can hear a comma.
- Seen: the line's prompt is `After “Happy birthday to you.”`. A narrator who goes by it starts at 0:06, and gives the surprise away 4 s early. The Start time itself is right.
- The same happens with "Hello?" and then "Hello!", "[Gunshot]" and "[gunshot]", "NELL: Tom!" and "Tom!", and "Is anyone there?" and "Anyone there?".

**3. Undo loses a finished wording, if the next edit is to the same field.** In a new film, mark an event and type "Boats at anchor in the bay." as its long wording. Play it in context, pause, and look at Script. Go back to Events, select the wording and type "x" over it. Choose Undo.

- Right: "Boats at anchor in the bay." comes back. Writing it and overwriting it were two edits, with a playing and a visit to another tab between them.
- Seen: the field is empty, and Redo gives "x". Neither button, nor Ctrl+Z by then, gets the sentence back. Ctrl+Z in the field does work if it's pressed before the Undo button.

**4. Most of WebVTT's escapes are left in a subtitle's words, and reach the script.** Paste this, and mark an event at 0:10 with "Tom leaves."

    WEBVTT

    00:01.000 --> 00:03.000
    &lrm;[door slams]

    00:08.000 --> 00:10.000
    I can&#39;t say &quot;no&quot;.

- Right: a protected sound, "door slams", and the line `I can't say "no".` Chromium's own reader decodes all three escapes, and the page already decodes `&amp;`, `&lt;`, `&gt;` and `&nbsp;`.
- Seen: the first is dialogue, with the words `&lrm;[door slams]`, and the narrator's prompt is `After “I can&#39;t say &quot;no&quot;.”`. The times are right, so nothing is talked over.

### For the owner to decide

README.md gives the first two as decisions. I tried each.

1. **Should Replace keep the sounds that were protected by hand?** Protect "Bang", and then paste corrected subtitles with Replace ticked. "Bang" goes with the old dialogue, and can be talked over. The box only says how many sounds there are.
2. **Should each part of a hyphenated word be timed?** "Her twenty-five-year-old brother-in-law." counts as three words, and is said to fit a silence of 1.5 s. Its eight parts take 3 s at that pace, so the narrator would run into the next line.
3. **Should "1.05 - 1.10" be queried?** Someone who writes minutes and seconds with a dot gets a line from 0:01.0 to 0:01.1, and a description is then placed at 1:06, over the real one. The only sign is the dialog's "ending at 0:01.1".
4. **Should the script's words have the whole width on a phone?** At 390 pixels, in a film with no freezes, they get the last third of each card, which is a word or two to a line.
