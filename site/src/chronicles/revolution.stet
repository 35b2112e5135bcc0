import ../rules/chronicle { Chronicle }
import ../rules/dynasty { heirs }
import ../rules/history { Crisis }
import ../rules/plan { Plan }

pub const tale = Chronicle(
  title: "The Revolution",
  preface: "Bad times are coming for Noses, and there aren't enough blanks to hide behind. A family may have to let something go.",
  ending: "The family kept its head. And far away, on a cousin nobody mentions, the Nose continues.",
  lords: [:both, :left, :both, :both, :right, :both],
  ladies: [:both, :both, :left, :both, :both, :right],
  crises: [
    Crisis {
      generation: 2,
      need: :nose,
      title: "The New Coinage",
      story: "The Mint wants a profile that forgers can't afford.",
      triumph: "The penny is now oblong, and the envy of Europe.",
      disaster: "The coin is taken for a button, and the economy is sewn onto a coat.",
    },
    Crisis {
      generation: 3,
      need: :no_nose,
      title: "The Kiss of Peace",
      story: "To end the war, the heir must kiss the enemy on both cheeks.",
      triumph: "Left cheek, right cheek, and thirty years of peace.",
      disaster: "The first cheek goes well. The crossing is taken as an act of war.",
    },
    Crisis {
      generation: 5,
      need: :nose_on(:younger),
      title: "The Doubtful Relic",
      story: "Younger children go into the Church, which has a saint's toe to verify.",
      triumph: "One sniff: it is a cheese rind. The heir is made a bishop.",
      disaster: "Pilgrims kneel for forty years before a piece of Stilton.",
    },
    Crisis {
      generation: 6,
      need: :no_nose,
      title: "The Arras",
      story: "The plotters are coming. Quick, behind the tapestry!",
      triumph: "The tapestry hangs flat, and the whole plot is overheard.",
      disaster: "The plotters don't recall that horse being a unicorn.",
    },
    Crisis {
      generation: 8,
      need: :nose,
      title: "The Whiff of Unrest",
      story: "Something is in the air. It would be well to notice.",
      triumph: "The heir smells revolution thirty-five years off, and begins to pack.",
      disaster: "The heir notices nothing, and orders a second gold bath.",
    },
    Crisis {
      generation: 9,
      need: :no_nose,
      title: "The Barricades",
      story: "All noses are declared equal. There is a committee, with a ruler.",
      triumph: "The committee finds the heir admirably average. Pass, citizen!",
      disaster: "The heir flees in a hay cart, all but the last two feet.",
    },
    Crisis {
      generation: 10,
      need: :no_nose,
      title: "The Little Emperor",
      story: "He will not be overshadowed, and he means it literally.",
      triumph: "The Emperor stands in full sun, and is delighted.",
      disaster: "The Emperor reviews the whole parade in the shade. Exile.",
    },
    Crisis {
      generation: 12,
      need: :no_nose,
      title: "The Election",
      story: "The voters want a plain, modern face with no history in it.",
      triumph: "Elected in a landslide, by people who can't recall the face.",
      disaster: "The cartoonists weep with gratitude. Eleven votes.",
    },
  ],
)

// The ending is true of every win. To keep the blue through five bans would take five spouses with
// a blank, and there are four.
pub proof fn is_won_only_without_the_blue(plan: Plan) {
  require tale.puzzle.is_fulfilled_by(plan)
  claim not heirs(tale.puzzle.court, plan)[11].plates.has(:blue)
}
