// The guides' personalities. They color how an answer is said, and never what it is: a person is
// chosen for a seat without regard to the pattern there.
import bytes { Bytes }
import random { Rng }
import ./guides { Guide }

pub data Person {
  name: Str,
  trade: Str,
  portrait: [Str; 3],
  greeting: Str,
  yeses: [Str; 2],
  noes: [Str; 2],
}

// Which of a seat's three people has come to the fork.
type Pick = Int where 0 <= it < 3

pub type Party { picks: [Pick; 4] }

pub Party is Bytes

pub fn Party.gather(edit rng: Rng) -> Party {
  Party { picks: [rng.below(3), rng.below(3), rng.below(3), rng.below(3)] }
}

pub fn Party.person(self, guide: Guide) -> Person { islanders[Int(guide)][@picks[Int(guide)]] }

pub fn Party.name(self, guide: Guide) -> Text { @person(guide).name }

// How the person words the answer at position `at` of the transcript.
pub fn Person.phrase(self, said: Bool, at: Size) -> Str {
  if said { @yeses[at % 2] } else { @noes[at % 2] }
}

// A name begins with its seat's letter, which is the key that picks that guide.
const islanders: [[Person; 3]; 4] = [
  [
    Person {
      name: "Ada",
      trade: "mapmaker",
      portrait: [` _/^\_ `, ` (o-o) `, ` /[#]\ `],
      greeting: "Mind the ink. The coast is still wet.",
      yeses: ["Yes. I'd put it in ink.", "Yes, to the nearest inch."],
      noes: ["No. Not on any chart of mine.", "No, and I measured twice."],
    },
    Person {
      name: "Amos",
      trade: "hermit",
      portrait: [` ,,,,, `, ` (-_-) `, ` \\|// `],
      greeting: "Eleven years of quiet, and now you.",
      yeses: ["Yes. Are we finished?", "Yes. That's my word for the year."],
      noes: ["No. Go away.", "No. You're standing on my moss."],
    },
    Person {
      name: "Aria",
      trade: "diva",
      portrait: [` *\|/* `, ` (^O^) `, ` ~/ \~ `],
      greeting: "An audience! Do sit. No, there.",
      yeses: ["Yes, darling, a thousand times!", "Yes! Hold your applause."],
      noes: ["No, no, no, no, nooooo!", "No. I may faint at the thought."],
    },
  ],
  [
    Person {
      name: "Bram",
      trade: "ex-pirate",
      portrait: [` /_x_\ `, ` (#,o) `, ` J|_|\ `],
      greeting: "Retired, I am. Mostly. Nice boots.",
      yeses: ["Yes, or ye can have me other eye.", "Yes, by thunder!"],
      noes: ["No, ye soggy biscuit.", "No, on me mother's anchor."],
    },
    Person {
      name: "Bea",
      trade: "beekeeper",
      portrait: [`. ___ '`, ` [:.:] `, `'/| |\.`],
      greeting: "Hold still, dear. They're only curious.",
      yeses: ["Yes, honey.", "Yes. There's one on your ear."],
      noes: ["No, dear. Don't swat.", "No, and the bees agree."],
    },
    Person {
      name: "Basil",
      trade: "butler",
      portrait: [`  _H_  `, ` (-.o) `, ` /|x|\ `],
      greeting: "The ship sank. One carries on.",
      yeses: ["Yes, if I may be so bold.", "Yes. Will there be anything else?"],
      noes: ["No, I regret to say.", "No. One shudders to think."],
    },
  ],
  [
    Person {
      name: "Cleo",
      trade: "oracle",
      portrait: [` .-*-. `, ` (@_@) `, ` /(_)\ `],
      greeting: "I foresaw you. I foresaw someone taller.",
      yeses: ["Yes. The tea leaves are shouting.", "Yes, as I knew you'd ask."],
      noes: ["No. The mists are firm on this.", "No, say the spirits. Rudely."],
    },
    Person {
      name: "Cobb",
      trade: "cook",
      portrait: [` (___) `, ` (o~o) `, ` /|:|\o`],
      greeting: "Ask quick. I've got something on the boil.",
      yeses: ["Yes, sure as eggs.", "Yes. Here, taste this."],
      noes: ["No. That idea's half baked.", "No, not for all the salt in the sea."],
    },
    Person {
      name: "Cato",
      trade: "lawyer",
      portrait: [` @@@@@ `, `@(o_o)@`, ` /|V|\ `],
      greeting: "Nothing I say here is advice.",
      yeses: ["Yes, without prejudice.", "Yes. My bill will follow."],
      noes: ["No, and I object to the question.", "No. Let the record show it."],
    },
  ],
  [
    Person {
      name: "Dot",
      trade: "aged six",
      portrait: [`       `, `o(^.^)o`, `  /A\  `],
      greeting: "I have a crab. He's called Admiral.",
      yeses: ["Yes yes yes yes yes!", "Yes. Everybody knows THAT."],
      noes: ["No, silly!", "No. Want to hold my crab?"],
    },
    Person {
      name: "Drum",
      trade: "sergeant",
      portrait: [` _===_ `, ` (>m<) `, ` <|*|> `],
      greeting: "Stand up straight when you're lost!",
      yeses: ["Yes! Eyes front!", "Yes, and tuck that shirt in!"],
      noes: ["No! Twenty push-ups!", "No! As you were!"],
    },
    Person {
      name: "Dulce",
      trade: "poet",
      portrait: [` ,--./ `, ` (u_u) `, ` /)_(\ `],
      greeting: "Quick, what rhymes with quicksand?",
      yeses: ["Yes, as the tide says to the moon.", "Yes, I confess. (That rhymes.)"],
      noes: ["No, sighs the wind, and so do I.", "No. Oh, woe. Also: snow."],
    },
  ],
]
