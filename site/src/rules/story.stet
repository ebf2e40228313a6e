// The courtship: one day, in twelve messages.
import ./answers { Mood }
import ./puzzle { Puzzle, words_of }

pub table Hour | title: Str {
  morning      | "Morning"
  storm        | "A wet afternoon"
  sunset       | "Sunset"
  night        | "Nightfall"
}

pub data Scene {
  hour: Hour,
  message: Text,
  // How many more tiles are allowed than the known arrangement takes.
  spare: Size = 0,
  // What's happening, and what the player needs to know.
  setting: Text,
  // What Robin says on reading the message.
  answer: Text,
  mood: Mood = :smitten,
}

pub const scenes: List<Scene> = [
  Scene {
    hour: :morning,
    message: "WING",
    setting: "You've loved Robin all year and never said a word. Admire something! You can only afford two tiles, so put a W in a G.",
    answer: "This old wing? I've had it since I was an egg. Nobody ever notices.",
  },
  Scene {
    hour: :morning,
    message: "HONEY",
    setting: "That went well! Now offer a gift. Every position says its own name, and pieces that stand apart are read from left to right.",
    answer: "Is that a present, or are you calling me that? I'll take both.",
  },
  Scene {
    hour: :morning,
    message: "CLOVER TEA",
    setting: "Honey needs something to go in. A drawing costs one tile, and says any name that's listed under it.",
    answer: "My favorite! How did you know? Oh. You live under my tree.",
  },
  Scene {
    hour: :storm,
    message: "THUNDER IS NEAR",
    spare: 2,
    setting: "Clouds are gathering over the picnic. Warn Robin. You have tiles to spare this time, but only the thriftiest arrangement wins a golden heart.",
    answer: "Oh dear. Don't tell the sparrows, but I'm frightened of thunder.",
    mood: :alarmed,
  },
  Scene {
    hour: :storm,
    message: "SIT BESIDE ME",
    setting: "It's dry under your leaf, and there's just room for two. Robin puts in the spaces, so a group can run from one word into another.",
    answer: "Gladly. Ouch. No, no, it's fine. I'll sit on the less prickly side.",
  },
  Scene {
    hour: :storm,
    message: "KEEP SINGING",
    setting: "Robin hums to drown out the storm, then stops, embarrassed. A whole group can go inside another tile.",
    answer: "You really like it? Then I shall sing until the sky clears.",
  },
  Scene {
    hour: :sunset,
    message: "SO NEAR",
    spare: 2,
    setting: "The rain has gone, and Robin hasn't. You can hardly think. A position may hide across the space between two words.",
    answer: "And yet not so far, you know. I haven't flown off, have I?",
  },
  Scene {
    hour: :sunset,
    message: "DINE BESIDE ME",
    setting: "You've laid a table on a toadstool, and it took nearly all of your savings.",
    answer: "Worms by candlelight? I thought you'd never ask.",
  },
  Scene {
    hour: :sunset,
    message: "I WANT ONLY YOU",
    spare: 2,
    setting: "Robin asks what you'd like for dessert. It slips out before you can curl into a ball.",
    answer: "Oh! I was always this red in front, I'll have you know.",
  },
  Scene {
    hour: :night,
    message: "YOUR SONG IN MY HEART",
    spare: 2,
    setting: "Robin wonders what keeps you warm, all through your long winter sleep.",
    answer: "All those mornings, I thought that I was singing to nobody.",
  },
  Scene {
    hour: :night,
    message: "LOVE REMAINS",
    spare: 1,
    setting: "“But feathers fade,” says Robin, “and leaves fall. What's left then?” The obvious drawing isn't always the cheapest.",
    answer: "Then I have nothing to be afraid of. Was there something you wanted to ask?",
  },
  Scene {
    hour: :night,
    message: "MARRY ME UNDER STARS IN SPRING",
    spare: 2,
    setting: "This is it. You turn out every pocket, and take a deep breath.",
    answer: "Yes! Yes, you dear, prickly, thrifty thing. A thousand tiles, yes!",
  },
]

pub fn Scene.puzzle(self) -> Puzzle {
  Puzzle(words_of(@message), spare: @spare) catch _ { panic("{@message} can't be spelled") }
}
