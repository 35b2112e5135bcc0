import ../rules/chronicle { Chronicle }
import ../rules/dynasty { heirs }
import ../rules/history { Crisis }
import ../rules/plan { Plan }

pub const tale = Chronicle(
  title: "The Lean Years",
  preface: "Pink is out of fashion. The suitors have four pink plates between them, and history wants four Noses. Spill nothing.",
  ending: "Four pinks, four Noses, and not a drop left over. The Treasury has asked how it was done.",
  lords: [:neither, :left, :neither, :neither, :right, :neither],
  ladies: [:neither, :neither, :right, :neither, :left, :neither],
  crises: [
    Crisis {
      generation: 3,
      need: :nose,
      title: "The Truffle Famine",
      story: "The royal pig has retired. Who will find the truffles?",
      triumph: "Eleven tons by Tuesday! The pig sends a gracious note.",
      disaster: "The heir digs all autumn, and finds one spoon.",
    },
    Crisis {
      generation: 4,
      need: :nose,
      title: "The Poisoned Soup",
      story: "The ambassador has brought soup, and won't have any himself.",
      triumph: "Bitter almonds, detected while the soup was still at sea!",
      disaster: "The heir asks for seconds. There is a short regency.",
    },
    Crisis {
      generation: 8,
      need: :nose,
      title: "The Stopped Clock",
      story: "Every clock in town has stopped. The square needs a sundial.",
      triumph: "The heir lies down in the square. It is a quarter past two!",
      disaster: "No shadow falls. It remains roughly Thursday for a year.",
    },
    Crisis {
      generation: 9,
      need: :no_nose,
      title: "The Nose Tax",
      story: "The Treasury has begun to charge by the inch.",
      triumph: "The assessor measures twice, and issues a refund.",
      disaster: "The family sells the east wing to pay for the left nostril.",
    },
    Crisis {
      generation: 12,
      need: :nose,
      title: "The Photo Finish",
      story: "The estate is staked on the Derby, and the horse is only adequate.",
      triumph: "Won by a Nose! The horse came fourth.",
      disaster: "Lost by a nose, and everybody knows whose.",
    },
  ],
)

// The ending is true of every win. Each Nose takes a spouse's pink, so there's none for a fifth.
pub proof fn is_won_with_just_four_noses(plan: Plan) {
  require tale.puzzle.is_fulfilled_by(plan)
  claim every generation in 2..=12 {
    heirs(tale.puzzle.court, plan)[generation - 1].has_nose() == (generation is 3 | 4 | 8 | 12)
  }
}
