// What Robin says back. An answer depends on the words that were read, and never on the message
// that the player was trying for.
import ./story
import ./vocabulary { Topic, topic_of }

pub type Mood = calm | puzzled | amused | smitten | alarmed | hurt

pub data Answer { mood: Mood, text: Text }

pub fn answer(words: [Text]) -> Answer {
  phrase = words.join(" ")
  if story.scenes.first_where(scene => scene.message == phrase) is some(scene) {
    return Answer { mood: scene.mood, text: scene.answer }
  }

  (mood, text) = phrase_answer(phrase) else proposal_answer(words) else topic_answer(words)
  Answer { mood, text }
}

fn phrase_answer(phrase: Str) -> (Mood, Text)? {
  match phrase {
    "MARRY ME" | "WILL YOU MARRY ME" | "WED ME" =>
      (:smitten, "So sudden! Yes. But do tell me when.")
    "I LOVE YOU" | "LOVE YOU" | "I HEART YOU" =>
      (:smitten, "I know. The whole hedge knows. I love you too.")
    "I LOVE EWE" | "LOVE EWE" | "I HEART EWE" =>
      (:hurt, "The sheep? I hope you'll be very happy together.")
    "BE MINE" => (:smitten, "I rather think I already am.")
    "BEE MINE" => (:amused, "A bee mine? So that's where honey comes from.")
    "MARRY EWE" | "WILL EWE MARRY ME" => (:hurt, "You'd have to ask the ewe.")
    "KISS ME" => (:smitten, "Mind the beak.")
    "THANK YOU" | "THANKS" => (:amused, "You're very welcome.")
    "A" => (:puzzled, "A what?")
    "I" => (:puzzled, "You… yes? Go on.")
    "YOU" => (:calm, "Me? What about me?")
    "YES" => (:amused, "Isn't that supposed to be my line?")
    "NO" => (:hurt, "But I haven't asked you anything.")
    "ROBIN" => (:smitten, "That's me! I like the way you say it.")
    "HEDGEHOG" => (:smitten, "My favorite kind of hog.")
    "WIN" => (:amused, "It isn't a contest. But you're ahead.")
    "SON" => (:alarmed, "I am not your son.")
    "RING" => (:alarmed, "A ring? Already? We've hardly had breakfast.")
    "WORM" | "WORMS" => (:smitten, "You do know the way to a robin's heart.")
    "STARLING" => (:hurt, "Starling? I'm a robin. Who is this starling?")
    "CLOVER CUP" => (:amused, "An empty one? It's the thought that counts.")
    "SON EAR" => (:puzzled, "Whose son? Which ear?")
    "I WANT ONLY EWE" => (:amused, "Then you'll have to fight the ram.")
    "YOUR SON GIN MY HEART" | "YOUR SON GIN MY LOVE" =>
      (:puzzled, "I have no son, and he doesn't drink.")
    "YOURS ON GIN MY HEART" | "YOURS ON GIN MY LOVE" => (:amused, "And when you're sober?")
    "MARRY ME UNDER STAR SIN SPRING" => (:amused, "Steady on. One thing at a time.")
    "SO NEAR YOU" | "NEAR YOU" => (:smitten, "Near is just where I like you.")
    "I CAN'T LIVE WITHOUT YOU" => (:smitten, "Then don't. There's room in the hedge for two.")
    "I LOVE NOBODY BUT YOU" => (:smitten, "Not even the ewe? Oh, my dear. Nor I but you.")
    else => none
  }
}

const proposals: List<Text> = [
  "MARRY ME",
  "BE MINE",
  "BE MY WIFE",
  "BE MY HUSBAND",
  "BE MY GIRLFRIEND",
  "BE MY BOYFRIEND",
  "BE MY VALENTINE",
]

fn proposal_answer(words: [Text]) -> (Mood, Text)? {
  // The spaces keep MARRY MEN from being a proposal.
  phrase = " {words.join(" ")} "
  if not proposals.any(proposal => phrase.contains(" {proposal} ")) { return none }
  if has_a_no(words) or words.any(word => topic_of(word) is :insult | :hunter) { return none }

  (:smitten, "Yes! Oh, yes, with every feather I have.")
}

const denials: List<Text> = ["NO", "NOT", "NEVER", "CANNOT", "NOBODY", "NOTHING", "NONE"]

fn has_a_no(words: [Text]) -> Bool {
  for at, word in words {
    if word == "WON'T" and words.get(at + 1) == "YOU" { continue }
    if denials.has(word) or word.ends_with("N'T") { return true }
  }

  false
}

// Robin seizes on the most striking word, or the last of those that are as striking as each other.
fn topic_answer(words: [Text]) -> (Mood, Text) {
  striking = words.reversed().min_by(word => -weight(topic_of(word))) else return (:calm, "Go on.")
  topic = topic_of(striking)
  if has_a_no(words) { return denied_remark(topic, striking.lower_ascii()) }

  remark(topic, striking[..1] + striking[1..].lower_ascii())
}

table weight(topic: Topic) -> Int {
  :insult or :hunter => 5
  :wedding           => 4
  :love or :sorrow   => 3
  :praise or :bird   => 2
  :plain             => 0
  else               => 1
}

fn remark(topic: Topic, word: Str) -> (Mood, Text) {
  match topic {
    :plain => (:puzzled, "“{word}”… and then? I feel there's more.")
    :number => (:amused, "“{word}”? I can only count as far as my toes.")
    :time => (:calm, "“{word}”, you say. I'll check my diary, but I'm a bird, so I'm free.")
    :sky => (:calm, "“{word}”. All this courage, and we're talking about the sky.")
    :plant => (:amused, "“{word}”! I know just the one. I've sat on it.")
    :place => (:amused, "“{word}”? I could fly there by teatime. You'd be a while.")
    :food => (:amused, "“{word}”! Now you've made me peckish.")
    :drink => (:amused, "“{word}”? Just a thimbleful. I'm flying later.")
    :animal => (:puzzled, "“{word}”? Is this someone I should be jealous of?")
    :hunter => (:alarmed, "“{word}”?! Where? Quick, make yourself spiky!")
    :bird => (:amused, "“{word}”! Now you're speaking my language.")
    :music => (:amused, "“{word}”! Careful. Once I start, I go on until dawn.")
    :body => (:puzzled, "“{word}”? Yours or mine? I'm mostly feathers.")
    :home => (:calm, "“{word}”. How cozy. Are you thinking of settling down?")
    :thing => (:puzzled, "“{word}”? Thank you. I'll see if it fits in the nest.")
    :color => (:amused, "“{word}” is nice, but I always end up wearing red.")
    :person => (:puzzled, "“{word}”? I don't believe we've been introduced.")
    :deed => (:amused, "“{word}”? What, here, with the sparrows watching?")
    :praise => (:smitten, "“{word}”! Oh, stop. No, don't.")
    :love => (:smitten, "“{word}”… You've made my feathers stand on end.")
    :wedding => (:alarmed, "“{word}”?! Goodness. Is there a question in that?")
    :sorrow => (:hurt, "“{word}”? Oh, don't. Come here and tell me about it.")
    :insult => (:hurt, "“{word}”! And you paid good money to say so.")
    :greeting => (:amused, "“{word}” yourself, down there.")
  }
}

fn denied_remark(topic: Topic, word: Str) -> (Mood, Text) {
  match topic {
    :love | :wedding | :praise => (:hurt, "I liked “{word}”, but I heard a no in there too.")
    :insult | :hunter | :sorrow => (:calm, "“{word}”, but with a no. That's a relief, I think.")
    :plain => (:puzzled, "That sounds like a no, but to what?")
    else => (:puzzled, "Whatever have you got against “{word}”?")
  }
}
