# Gap Fitter

An editor for audio description, the narration that tells blind viewers what's on screen. You say when a short film's lines are spoken and what there is to see, and it fits your descriptions into the silences. It runs in the browser with no server, and opens on an example.

It's written in Stet. Stet's pages are experimental, and this one has been tried only in Chromium.

    stet run --watch    # serves it, and prints its address
    stet release        # writes the site to site/dist
    stet prove --thorough && stet test --thorough --scripts

## Using it

1. **Soundtrack.** Choose New film and set its length. Paste SRT or WebVTT subtitles, or lines such as `0:04 - 0:07.5 Who's there?`. Words in [brackets] become a protected sound, and you can add others by hand.
2. **Events.** Mark each thing that a blind viewer would miss, and write a long and a short wording. Say how important it is, whether it's a surprise, and whether the picture may freeze for it. The film is refitted at each key, and as you drag an event along the timeline.
3. **Script.** Play the text preview, which the browser can also read aloud. Then print the narrator's timed script, or download it as text, CSV or WebVTT.

The browser keeps one film at a time. Save a copy to keep another, or to pass it on. Press `?` for the keys.

## The rules, and what's proved

These are proved for every film. Most are claims on `Plan`, in site/src/plan.stet, from which the timeline, the preview and the script are all drawn.

- A description never overlaps dialogue or a protected sound, and ends within the film.
- A surprise's description never starts before its event. Nor does that of any event at or after the surprise, which could give it away just as well.
- Every event appears in the plan once, in story order: placed, not fitting, or with no words yet. No two descriptions overlap.
- A description starts within the set distance of its event, and has time for its words at the speaking rate. Counting the words is only tested.
- The picture freezes only for an event that allows it, for no longer than the limit, and never in the middle of a sound.
- For a description that doesn't fit, the fitter finds its quickest wording, and the longest silence in reach between its two neighbors. What it lacks is the difference, less any freeze that it's allowed. Finding the neighbors, and that subtraction, are only tested.
- The preview's frames never have the narrator and the soundtrack together, or a surprise narrated before its moment.
- The script has the plan's cues in order, and as many omissions as there are other events. Its words, and its times with the freezes added, are only tested.

One rule is checked on every fit, and isn't proved: a description is never listed as not fitting when there's room for it between its neighbors.

These are only tested:

- **That the arrangement is the best.** It's compared with a search of every arrangement, on small generated films.
- That cutting a description to the advised number of words gets it placed.
- Reading pasted times, playing, the downloads, saving, undo and all that the page draws. Page tests read the figures and the timeline back, against answers worked out by hand.
- Reading aloud, against a fake voice. Nobody has listened to it, and a browser's voice only roughly keeps to the speaking rate.

## What was decided

The brief leaves these open.

- **The best arrangement** places the most essential events, then the most useful ones, and then the most extras. After that it freezes for the least time, then uses the most long wordings, by importance, and last keeps closest to the events. So a freeze is never used just to make room for a long wording. To insist on a long wording, clear the short one.
- **Near** means starting from 2 s before the event to 5 s after it. That, the longest freeze (3 s) and the breath after each description (0.3 s) are under Limits.
- **A freeze** comes at the end of its description, and grows by half a second at a time. The script gives each start with the freezes cut in, and in the original film too. WebVTT has only the first.
- **The time that a description lacks** is measured with the others left where they are. Cutting that much is enough, and less may do if they can move.
- **Times are in tenths of a second,** up to three hours. Sounds are rounded outward and events later, so rounding can't break a rule. Events at the same moment go in the order that they were marked.
- **Speaking time** goes by the number of words between spaces, so write numbers out. It won't suit a language that's written without spaces.
- **A paste is all or nothing.** A line that can't be read has to be mended first, since it would otherwise be talked over.

## The code

It's all in site/src, with each file's tests and styles beside it.

| Part | Files |
|-|-|
| What's entered | timecode, pace, film, subtitles, example |
| The fitting, in order | silences, cues, merit, search, shortfall, plan |
| What comes of it | playback, script, exports |
| The page's state | project, player |
| The views | app, and the rest |

It uses Stet's look, data_table, undo, uploads, icons, dialog, menus, tabs, toasts, tooltips and shortcuts. Two parts that might have fitted were left. extra/zoomable scales a picture both ways, where the timeline has to stretch only its time and keep its text the same size. extra/panes keeps its panes side by side, where these have to stack on a phone and on paper.
