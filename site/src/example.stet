// The film that a first visit opens with. It has one of everything: long and short wordings,
// protected sounds, scenes, an event that lasts, a surprise, a freeze, and a description that
// doesn't fit.
import ./film { Event, Film, SceneChange, Sound }

pub const example_title = "The Keeper's Birthday"

const sounds = [
  Sound { start: 55, end: 86, text: "RADIO: Rockall, Malin. Gale eight, rain later." },
  Sound { start: 89, end: 114, text: "NELL: Seventy today, and not one card." },
  Sound { start: 140, end: 165, kind: :protected, text: "Foghorn" },
  Sound { start: 196, end: 224, text: "NELL: Don't look at me like that, Bosun." },
  Sound { start: 227, end: 252, text: "NELL: It's a day like any other." },
  Sound { start: 266, end: 290, kind: :protected, text: "Three slow knocks" },
  Sound { start: 294, end: 310, text: "NELL: Who's there?" },
  Sound { start: 352, end: 388, text: "NELL: I warn you, I am armed!" },
  Sound { start: 392, end: 406, kind: :protected, text: "The door creaks" },
  Sound { start: 421, end: 460, text: "ALL: Happy birthday, Nell!" },
  Sound { start: 464, end: 495, text: "NELL: You rowed out here? In this?" },
  Sound { start: 498, end: 534, text: "TOM: It's only a little bit wet." },
  Sound { start: 550, end: 590, text: "NELL: Well. You'd better all come up." },
  Sound { start: 630, end: 668, kind: :protected, text: "A fiddle strikes up" },
]

const scene_changes = [
  SceneChange { at: 0, name: "The rock" },
  SceneChange { at: 55, name: "The kitchen" },
  SceneChange { at: 352, name: "The door" },
  SceneChange { at: 668, name: "The rock at night" },
]

const events = [
  Event {
    at: 3,
    note: "The lighthouse",
    long: "Dusk. A white lighthouse stands alone on a rock in a heaving sea.",
    short: "Dusk. A lighthouse on a rock.",
    importance: :essential,
  },
  Event {
    at: 105,
    note: "Nell lights a candle",
    long: "Nell, the keeper, in a darned jersey, lights one candle on a bun.",
    short: "The keeper lights a single candle.",
    importance: :essential,
  },
  Event {
    at: 172,
    note: "The cat stares",
    long: "A fat ginger cat stares at her.",
    short: "Her cat stares.",
  },
  Event {
    at: 238,
    note: "Rain on the window",
    long: "Behind her, rain streams down the black window.",
    short: "Rain streaks the black window.",
    importance: :extra,
  },
  Event {
    at: 318,
    note: "Nell takes the pan",
    long: "She grabs a frying pan and creeps down the stairs.",
    short: "She grabs a pan.",
    importance: :essential,
  },
  Event {
    at: 410,
    note: "The village at the door",
    long: "The whole village is crammed on the steps, in oilskins and paper hats.",
    short: "The whole village, in paper hats.",
    importance: :essential,
    is_surprise: true,
    may_freeze: true,
  },
  Event {
    at: 505,
    note: "Tom's cake",
    long: "Tom holds up a sagging cake, draped in seaweed.",
    short: "A sagging cake.",
  },
  Event {
    at: 592,
    lasts: 60,
    note: "Nell hides the pan",
    long: "Nell hides the pan behind her back, and smiles.",
    short: "Nell smiles.",
  },
  Event {
    at: 672,
    note: "The lamp turns",
    long: "Night. The great lamp turns above a tower of glowing windows.",
    short: "Every window glows.",
    importance: :extra,
  },
]

pub fn example_film() -> Film {
  var film = Film { title: example_title, length: 730 }
  for sound in sounds { film.add_sound(sound) }
  for change in scene_changes { _ = film.add_scene_change(change) }
  for event in events { _ = film.add_event(event) }
  film
}
