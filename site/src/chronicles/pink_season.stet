import ../rules/chronicle { Chronicle }
import ../rules/dynasty { heirs }
import ../rules/history { Crisis }
import ../rules/plan { Plan }

pub const tale = Chronicle(
  title: "The Pink Season",
  preface: "Now everybody who is anybody is pink, and the trouble is keeping the Nose in. Worse, history has begun to care which child gets it.",
  ending: "Through an age of shameless pink, the Nose often came uninvited, but never when it was unwelcome.",
  lords: [:both, :both, :left, :both, :right, :both],
  ladies: [:left, :both, :both, :right, :both, :left],
  crises: [
    Crisis {
      generation: 3,
      need: :no_nose,
      title: "The Tournament",
      story: "The ancestral helmet has a visor, and the visor must shut.",
      triumph: "Click! The heir is knocked off the horse in perfect safety.",
      disaster: "The heralds rule that the heir has brought two lances. Disqualified.",
    },
    Crisis {
      generation: 4,
      need: :no_nose,
      title: "The Masked Ball",
      story: "The heir must spy on the Duke without being recognized.",
      triumph: "Nobody has the least idea who it was. The Duke tells all.",
      disaster: "The mask enters the ballroom, and is greeted by name.",
    },
    Crisis {
      generation: 6,
      need: :nose_on(:younger),
      title: "The Spice Voyage",
      story: "Only younger children are sent to sea, and the compass is broken.",
      triumph: "Nutmeg, four thousand miles to starboard! The fleet follows the Nose.",
      disaster: "After three years at sea, the fleet discovers the other side of the harbor.",
    },
    Crisis {
      generation: 8,
      need: :no_nose,
      title: "The Porcelain Room",
      story: "The Empress is showing her vases. Guests will be asked to turn round.",
      triumph: "The heir turns a full circle, and not a saucer trembles.",
      disaster: "Somebody calls the heir's name. Four hundred vases.",
    },
    Crisis {
      generation: 9,
      need: :no_nose,
      title: "The First Balloon",
      story: "The heir is to ride in a balloon of very thin silk.",
      triumph: "The heir looks up to admire it, and nothing whatever happens.",
      disaster: "The heir looks up to admire it.",
    },
    Crisis {
      generation: 12,
      need: :nose_on(:elder),
      title: "Great-Aunt's Will",
      story: "She leaves everything to the firstborn, if it is obviously family.",
      triumph: "The lawyers need no papers. They open a window to make room.",
      disaster: "The lawyers see no likeness. It all goes to the parrot.",
    },
  ],
)

// The ending is true of every win. The four bans leave one blank for the five heirs with no crisis.
pub proof fn is_won_only_with_uninvited_noses(plan: Plan) {
  require tale.puzzle.is_fulfilled_by(plan)
  claim [2, 5, 7, 10, 11].count(it => heirs(tale.puzzle.court, plan)[it - 1].has_nose()) >= 4
}
