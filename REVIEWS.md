# Reviews

## 2027-01-08, at e5b04e2

I drove the built page in Chromium with real keys and clicks. I tried about 35 pastes, typed and refused times, dragging, undo, two tabs, full and blocked storage, replacing a film and opening its copy, a copy cut short, odd text in each download, printing, playing and a phone's width. For 600 generated films with scenes, surprises, freezes and "Start at", the script on the page kept every placing rule, and was as good as the best that a separate slow model found. A key took about 0.2 s with 1,800 events in three hours, and 0.9 s with 100 minute-long events at the widest limits. I didn't listen to the voice.

### Bugs

**1. A line of only spaces in a WebVTT subtitle gets the file refused, or makes up a sound.** Paste this, where `␣` is one space:

    WEBVTT

    00:01.000 --> 00:03.000
    ␣
    10 to 50 people came.

- Right: one line of dialogue, from 0:01 to 0:03, or the offer to take its words that's made without the `␣` line. Only an empty line ends a WebVTT subtitle, and Chromium's own reader takes such a file. YouTube's automatic captions have these lines. README.md says that WebVTT is accepted, and that a subtitle's words never become another sound.
- Seen: "Found 2 lines of dialogue", with no warning. The film gets a wordless sound from 0:01 to 0:03, and "people came." from 0:10 to 0:50. An event at 0:20 with "Boats at anchor." then lacks 1.5 s.
- With "Who's there?" as the words, the paste is refused, with no offer: "Line 5 needs a start and an end". That's the usual outcome, so each such subtitle has to be mended by hand.

**2. When a "Start at" puts two descriptions out of story order, the advice is to shorten them, which can't help.** Take a one-minute film with no sounds. An essential event at 0:10 has "Boats." and a "Start at" of 0:40. A useful one at 0:15 has "Tom leaves."

- Right: Tom is left out, as README.md says. His explanation should say that the boats come first in the story and start at 0:40, since only changing that, an event's time or its importance will place him.
- Seen: "No silence is free near the event. It would fit but for the descriptions around it, so try shortening those." Nothing is heard within 24 s of him, the other description is already one word, and nothing in his explanation points to the "Start at". Events at 0:20 and 0:25 are told the same.
- Where the event with the "Start at" is the one left out (both useful, "Start at" 0:25), its explanation does name story order, but still says "try shortening those".

**3. A mark with a space on each side is timed as a word.** There's dialogue from 0:00 to 0:10 and from 0:11.5 to 1:00, and an event at 0:10 has "Boats — at anchor."

- Right: three words, 1.5 s, starting at 0:10.0, as "Boats—at anchor." does. README.md says that spaces and marks separate words.
- Seen: "4 words", "lacks 0.3 s" and "There's time for 3 words", and it's left out. "Tom … waits …" counts as four words, and the French "Quoi ? « Bonjour » !" as six. It errs on the safe side, so nothing is talked over.

### For the owner to decide

README.md gives the first six as decisions. I tried each, and each could hurt someone.

1. **Should a "Start at" lose for being far from its event?** With no sounds, "Boats at anchor." at 0:10 with a "Start at" of 0:25 is left out in favor of an equally important event at 0:15. If it's made essential, every less important description that it jumps is left out instead.
2. **Should a surprise wait for a sound just after it?** "He shoots her." is a surprise at 0:10 that may freeze, and the shot is at 0:10.2. The picture freezes at 0:10.0, and the words come before the shot, with no warning.
3. **Should a row right under a subtitle be queried?** "NELL 5 - 7 There" is taken for that subtitle's words, so 0:05 to 0:07 can be talked over.
4. **Should a language without spaces get a warning?** A Japanese sentence of 23 characters gets 0.7 s, and is said to fit a silence of 0.8 s.
5. **Should freezes in one gap share the limit?** Three descriptions hold one picture for 9 s at a limit of 3 s.
6. **Should a gap of a tenth be enough for a freeze?** Those 9 s go between two lines that are 0.1 s apart, which may be halves of one sentence.
7. **Should a printed line be kept on one page?** In a script of 100 lines, line 13's time and prompt ended page 1, and its words began page 2.
