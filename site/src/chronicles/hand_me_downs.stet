import ../rules/chronicle { Chronicle }
import ../rules/history { Crisis }

pub const tale = Chronicle(
  title: "The Hand-Me-Downs",
  preface: "There are four pinks in the land, counting the Founder's, and history wants five more Noses. Some pink will have to be worn twice.",
  ending: "Five Noses from four pinks. Some of it was a little thin at the elbows, but nobody liked to mention it.",
  lords: [:neither, :right, :neither, :left, :neither],
  ladies: [:neither, :neither, :neither, :left, :neither],
  crises: [
    Crisis {
      generation: 2,
      need: :nose,
      title: "The Pawnbroker",
      story: "He will lend on anything, provided that it's large.",
      triumph: "Forty guineas, and the heir may keep it on!",
      disaster: "He offers ninepence for the hat.",
    },
    Crisis {
      generation: 4,
      need: :nose,
      title: "The Washing Day",
      story: "The clothesline has been sold, and the Bishop is coming.",
      triumph: "Six shirts and a tablecloth, dry by noon!",
      disaster: "The family receives the Bishop from behind a screen.",
    },
    Crisis {
      generation: 6,
      need: :no_nose,
      title: "The Only Blanket",
      story: "Eleven relations must share one blanket, with nothing to spare.",
      triumph: "It reaches everybody, as far as the ankles.",
      disaster: "The heir turns over, and has a private tent. Ten relations catch cold.",
    },
    Crisis {
      generation: 7,
      need: :nose,
      title: "The Neighbors' Dinner",
      story: "There is only bread, but they are roasting a goose at the Hall.",
      triumph: "The heir describes it so well that nobody has room for pudding.",
      disaster: "Everybody notices that it's bread.",
    },
    Crisis {
      generation: 9,
      need: :nose,
      title: "The Founder's Spectacles",
      story: "They are the only pair, and the bridge is a foot wide.",
      triumph: "A perfect fit! The heir reads the bills, and takes them off again.",
      disaster: "They slide to the floor, and the heir signs away the orchard.",
    },
    Crisis {
      generation: 12,
      need: :nose,
      title: "The Sofa",
      story: "A gold sovereign went down the back of it in 1500. No arm can reach.",
      triumph: "Up it comes, with four centuries' interest!",
      disaster: "The sofa is sold for a shilling, to a man who looks pleased.",
    },
  ],
)
