import ../rules/chronicle { Chronicle }
import ../rules/history { Crisis }

pub const tale = Chronicle(
  title: "The Whole Truth",
  preface: "History has stopped leaving gaps. Every heir has orders, and every suitor but one has a place.",
  ending: "Eleven crises, and the right face for every one. The chronicler would like to lie down, but History has been asking after the family abroad.",
  lords: [:left, :right, :left, :left, :right, :both],
  ladies: [:right, :right, :left, :neither, :right, :left],
  crises: [
    Crisis {
      generation: 2,
      need: :no_nose,
      title: "The Founder's Debts",
      story: "The creditors are looking for anyone with a family likeness.",
      triumph: "Never heard of any Founder, says the heir, and is believed.",
      disaster: "The heir denies everything, through a door that won't close.",
    },
    Crisis {
      generation: 3,
      need: :nose_on(:younger),
      title: "The Prophecy",
      story: "A second child shall come, it says, and part of it shall come first.",
      triumph: "It comes to pass, and takes some time passing.",
      disaster: "The prophet is obliged to give refunds.",
    },
    Crisis {
      generation: 4,
      need: :nose,
      title: "The Leaking Dike",
      story: "There's a hole in the sea wall, far too big for a finger.",
      triumph: "A perfect fit! The nation begs the heir not to sneeze.",
      disaster: "The lowlands are now a fishery.",
    },
    Crisis {
      generation: 5,
      need: :no_nose,
      title: "The Witchfinder",
      story: "He has only the one test, and it's done in profile.",
      triumph: "The witchfinder sighs, and goes off to bother a goose.",
      disaster: "The heir is ducked in the pond, and breathes comfortably throughout. Guilty.",
    },
    Crisis {
      generation: 6,
      need: :nose_on(:elder),
      title: "The Duel",
      story: "The firstborn must fight at dawn, and somebody forgot the swords.",
      triumph: "Parry, thrust, and honor is satisfied!",
      disaster: "Unarmed, the heir has to apologize for something quite true.",
    },
    Crisis {
      generation: 7,
      need: :no_nose,
      title: "The Snuff Craze",
      story: "The King is passing round his very last ounce.",
      triumph: "A dainty pinch, a tiny sneeze, and a dukedom.",
      disaster: "The snuff is gone. So are the box and the King's glove.",
    },
    Crisis {
      generation: 8,
      need: :no_nose,
      title: "The Miniature",
      story: "A sweetheart wants the heir's whole portrait in one locket.",
      triumph: "It fits, with room for a spaniel.",
      disaster: "It takes three lockets. The engagement is strained.",
    },
    Crisis {
      generation: 9,
      need: :nose_on(:younger),
      title: "The Lost Figurehead",
      story: "The flagship has lost its prow, and only younger children join the Navy.",
      triumph: "Lashed to the bow, the heir rams and sinks a frigate.",
      disaster: "Nobody can tell which end of the ship is the front.",
    },
    Crisis {
      generation: 10,
      need: :nose,
      title: "The Battle in the Fog",
      story: "The army is lost, and its breakfast is somewhere to the north.",
      triumph: "Bacon! The army charges, and wins the battle on the way.",
      disaster: "The army marches in a ring, and surrenders to itself.",
    },
    Crisis {
      generation: 11,
      need: :no_nose,
      title: "The Great Stink",
      story: "Somebody has to go down and inspect the sewers.",
      triumph: "The heir finds it a little close, and is knighted for valor.",
      disaster: "The heir faints on receiving the letter.",
    },
    Crisis {
      generation: 12,
      need: :nose_on(:elder),
      title: "The Race to the Pole",
      story: "The firstborn leads the expedition, and the rivals are dead level.",
      triumph: "The Nose reaches the Pole on Tuesday, and the heir on Wednesday!",
      disaster: "A dead heat. The Pole has to be shared on alternate weekends.",
    },
  ],
)
