// The twelve storms that tell the story of the mug.
import ./floor { Floor }
import ./storm { Storm }

pub const storms: List<Storm> = [
  Storm {
    id: :numbered(1),
    subject: "Has anyone seen my mug?",
    body: "It's blue. It says WORLD'S OKAYEST ACCOUNTANT. No questions asked.",
    advice: "Five people are about to reply all, but they only answer when exactly one message arrives. Press the kitchen list to send them a second.",
    par: 1,
    floor: Floor("""
       A o
      o # o
       o o
      """),
  },
  Storm {
    id: :numbered(2),
    subject: "Mug still missing",
    body: "Widening the search to Sales. I will personally respond to every lead.",
    advice: "Gary and Pam answer anything, so they keep setting each other off. Use the scissors to take one of them off the kitchen list.",
    par: 1,
    floor: Floor("""
      o # A
       o a
      o # o
      """),
  },
  Storm {
    id: :numbered(3),
    subject: "Mug: a timeline",
    body: "9:02, rinsed it. 9:04, turned my back. I think we can all see the gap.",
    advice: "You needn't stop every reply yourself. Send one message to the right list, then step away and let the waves cancel.",
    par: 1,
    floor: Floor("""
      o # a # o
       o o O o
          #
         O a
      """),
  },
  Storm {
    id: :numbered(4),
    subject: "Not accusing anyone",
    body: "But somebody in Design was seen drinking a liquid.",
    advice: "Two messages will do it. Point at a list to see who would be stopped, and who would be set off.",
    par: 2,
    floor: Floor("""
       # a #
      o o a o
       O # O
      """),
  },
  Storm {
    id: :numbered(5),
    subject: "Mug amnesty, until 5 pm",
    body: "I have left a box by the elevator. I will not be watching the box.",
    advice: "This one takes a message and a removal. Someone who's removed still answers the mail that they already have.",
    par: 2,
    floor: Floor("""
       o a
      o # a o
       a a # o
          o A
      """),
  },
  Storm {
    id: :numbered(6),
    subject: "The box is now also missing",
    body: "I was watching the box.",
    advice: "Of all these moves, just one ends the storm by itself. It's a message.",
    par: 1,
    floor: Floor("""
       o o o
        # o #
       A o o
      # o #
       o o O
      """),
  },
  Storm {
    id: :numbered(7),
    subject: "Looping in Legal",
    body: "Quick one: at what point does a mug become a hostage?",
    advice: "People who write in the same round rest in the same round. Getting them in step is as good as parting them.",
    par: 2,
    floor: Floor("""
       # a o #
      O o # a a
       # O a #
      """),
  },
  Storm {
    id: :numbered(8),
    subject: "Gary would like to recall a message",
    body: "Please don't open my last email. It was written in grief.",
    advice: "One message is enough, though it takes twenty rounds to work. Have faith.",
    par: 1,
    floor: Floor("""
       # a #
      a O o o
       O # a
      o O o O
       # a #
      """),
  },
  Storm {
    id: :numbered(9),
    subject: "Invitation: Mug Working Group",
    body: "Recurs daily. No end date. Bring your own mug, so I can look at it.",
    advice: "When two colleagues who answer anything are taking turns, no message will hush them. Part them.",
    par: 3,
    floor: Floor("""
      o   # A o
       # a o #
      o a #   o
      """),
  },
  Storm {
    id: :numbered(10),
    subject: "Sighting in the east wing",
    body: "A blue object was seen at 11:40. It may have been a stapler. Stay alert.",
    advice: "In one wing, three people answer anything. A message can get two of them in step, but one of that pair is on a list too many.",
    par: 2,
    floor: Floor("""
       a       o
      # O     a #
       o # o # a
      # a     o #
       O       A
      """),
  },
  Storm {
    id: :numbered(11),
    subject: "A note from the CEO",
    body: "She says that we're a family, and that families don't reply all. Thoughts?",
    advice: "Words alone can end this one.",
    par: 3,
    floor: Floor("""
       o   o
      # a # o
       a o a
      O # o #
       O   O
      """),
  },
  Storm {
    id: :numbered(12),
    subject: "FOUND IT",
    body: "It was in the microwave. No need to reply.",
    advice: "Everyone has something to say. Use all that you've learned.",
    par: 4,
    floor: Floor("""
      o # o # O
       O o   a
        # a #
       a   a A
      o # a # o
      """),
  },
]
