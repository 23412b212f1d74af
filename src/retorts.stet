// What the ogre says about an answer, believing that it belongs in the hand where it finds it.
//
// Each list has to suit the mood that `memory.reaction` gives. The words may be singular or plural,
// so most lines keep them away from a verb. A full stop after them has to come from `with_stop`.
import ./hands { Hand }
import ./memory { Kind }
import ./phrase { Phrase, capitalized, with_stop }

pub fn about(hand: Hand, kind: Kind, phrase: Phrase) -> List<Text> {
  match hand {
    :name => about_name(kind, phrase.as_name())
    :fear => about_fear(kind, phrase.echo())
    :supper => about_supper(kind, phrase.echo())
    :home => about_home(kind, phrase.echo())
  }
}

fn about_name(kind: Kind, name: Str) -> List<Text> {
  match kind {
    :someone => [
      "{name}! A fine, small name. I never forget a name. I am known for it.",
      "Walk on my good side, {with_stop(name)} They are both my good side.",
      "{name}, you may tell your grandchildren that you stood this near my knee.",
    ]
    :food => [
      "There you are, {name}! Hee hee. Were your parents very hungry?",
      "Keep up, {name}! And stay away from the torches, or you'll be overdone.",
      "Dear {with_stop(name)} Hee! I can't say your name without dribbling on a bearer.",
      "I'm so glad we met, {with_stop(name)} Do you come with a sauce?",
    ]
    :fright => [
      "Good evening, {name}! Hee hee. Such a big name, and such little legs.",
      "Make way, everyone, here comes {name}! ... Nobody ran. Oh, that's precious.",
      "Go on, {name}, do your roar. Hee hee! Was that it? Do it again.",
    ]
    :near => [
      "Hello, {name}! Hee hee. I feel I could move right into you.",
      "{name}, old friend! Do people wipe their feet before they talk to you?",
      "Hee! Everyone says they'll meet at you, {with_stop(name)} You must be exhausted.",
    ]
    :far => [
      "{name}! In person! Hee hee. You looked bigger in the pictures.",
      "How good of you to come all this way, {with_stop(name)} Who's minding the gap you left?",
      "Hee hee! I've always meant to visit you, {name}, and here you are in sandals.",
    ]
  }
}

fn about_fear(kind: Kind, fear: Str) -> List<Text> {
  match kind {
    :someone => [
      "Four metres tall, and I have to be afraid of {with_stop(fear)} It's humiliating.",
      "Is that {fear} behind the gongs? Hide me. No, I do NOT know behind what.",
      "I had a lovely evening planned, and now I must spend it dreading {with_stop(fear)}",
    ]
    :food => [
      "Other ogres get to fear volcanoes. I get {with_stop(fear)} Hmph.",
      "I smell {with_stop(fear)} Bearers, reverse! It is NOT funny. There could be seconds.",
      "How am I to loom properly, when anyone might be carrying {fear}? On a PLATE?",
    ]
    :fright => [
      "{capitalized(fear)}! Now THAT is a fear worthy of me. Watch how grandly I tremble.",
      "Nobody on this island fears {fear} as loudly as I do. Nobody.",
      "I fear {fear}, and only {with_stop(fear)} The rest of the world may fear ME.",
    ]
    :near => [
      "I am terrified of {fear}, and you're walking me right past. Some friend.",
      "Don't look now, but I think {fear} moved. Why does nobody DO anything?",
      "{with_stop(capitalized(fear))} So close. So quiet. Just sitting there. I hate it.",
    ]
    :far => [
      "I have never even BEEN to {fear}, and now I must lie awake about it. I can't lie down!",
      "All that way off, and biding its time. Oh, why did you warn me about {fear}?",
      "Hmph. How do I run away from {fear}? I'm already as away as I can get.",
    ]
  }
}

fn about_supper(kind: Kind, supper: Str) -> List<Text> {
  match kind {
    :someone => [
      "Now, about supper. Is {supper} served hot? Hee hee. I only ask because I'm paper.",
      "{capitalized(supper)} for supper! Hee! Does one say hello first, or after?",
      "Hee hee. Somebody tell {supper} to bring a little sambal, and not to ask why.",
    ]
    :food => [
      "{capitalized(supper)}! I shall have forty helpings, and then begin.",
      "I am the greatest eater of {supper} alive, and I've been alive since Tuesday.",
      "Bring me {supper} by the cartload. Leave the cart. I like a garnish.",
    ]
    :fright => [
      "I'm having {supper} for supper! Hee hee. It tickles all the way down.",
      "Hee! Everyone else runs from {supper}, so there's never a queue.",
      "A nice bowl of {supper}, with the screams on the side. Hee hee hee.",
    ]
    :near => [
      "I'm to eat {supper}? Raw? With people still using it? Hmph.",
      "Everybody else gets rice cakes. I get {supper}, and no spoon.",
      "I licked a corner of {supper} on the way past. It needs salt. I'm very upset.",
    ]
    :far => [
      "My supper is {supper}? It'll be stone cold by the time it gets here.",
      "I ordered {supper} AGES ago. Hmph. They say they don't deliver.",
      "Four arms, and not one is long enough to reach {with_stop(supper)} I shall simply starve.",
    ]
  }
}

fn about_home(kind: Kind, home: Str) -> List<Text> {
  match kind {
    :someone => [
      "So I live on top of {with_stop(home)} No veranda, and it keeps walking about. Hmph.",
      "My home is {home}, and I've not once been invited in.",
      "Other ogres have caves. I have {with_stop(home)} Where am I to hang my tusks?",
    ]
    :food => [
      "I live in {home}! Hee hee. I've already eaten the spare room.",
      "Hee! You must come and stay with me in {with_stop(home)} Bring a napkin.",
      "Home, sweet {with_stop(home)} Hee hee. The ants keep making offers on it.",
    ]
    :fright => [
      "You've housed me with {with_stop(home)} I shan't get a wink, and my eyes are painted open.",
      "My address is {with_stop(home)} No wonder nobody comes to my birthday. Hmph.",
      "Who looks at {home} and thinks, there's a nice place to raise an ogre?",
    ]
    :near => [
      "My home is {home}! So handy! I need never leave. I'll have the roof taken off.",
      "Lord of {home}, that's me. You'll be seeing me every single morning.",
      "Ah, {home}, my palace. Just round the corner. I shall stay for ever and ever.",
    ]
    :far => [
      "My home is {home}, you know. I'm very big there. I'm very big everywhere.",
      "Back home, by which I mean {home}, they've named a cliff after my chin.",
      "I really must be getting back to {home} soon. They can't manage without me.",
    ]
  }
}
