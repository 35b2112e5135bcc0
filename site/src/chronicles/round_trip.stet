import ../rules/chronicle { Chronicle }
import ../rules/history { Crisis }
import ../rules/dynasty { families_of }
import ../rules/plan { Plan }
import ../rules/people { Suitor }

pub const tale = Chronicle(
  title: "There and Back Twice",
  preface: "The Snubs and the Beaks take turns at governing, and the blanks are never where they're wanted. The blue must go abroad twice, and twice come home.",
  ending: "Twice banished and twice begged to return, the Nose has at last unpacked.",
  lords: [:left, :both, :left, :right, :left],
  ladies: [:neither, :left, :both, :right, :left],
  crises: [
    Crisis {
      generation: 2,
      need: :no_nose,
      title: "The Snub Parliament",
      story: "The Snubs are in, and have had the door of the House made smaller.",
      triumph: "The heir slips in sideways, and is given a committee.",
      disaster: "The heir attends every debate from the corridor, in part.",
    },
    Crisis {
      generation: 3,
      need: :nose_on(:younger),
      title: "The Beak Rebellion",
      story: "The rebels need a younger child to hang their flag from.",
      triumph: "It is seen in three counties! The Snubs resign.",
      disaster: "The flag is carried in a pocket, and nobody rallies to it.",
    },
    Crisis {
      generation: 4,
      need: :nose_on(:younger),
      title: "The Pointing of the Way",
      story: "The Beaks have promised a clear direction, under younger leadership.",
      triumph: "There has never been less doubt about it!",
      disaster: "The nation mills about.",
    },
    Crisis {
      generation: 5,
      need: :no_nose,
      title: "The Snub Restoration",
      story: "They are back, and they have brought calipers.",
      triumph: "The calipers close with a contented click.",
      disaster: "They send out for bigger calipers, and then for a judge.",
    },
    Crisis {
      generation: 6,
      need: :no_nose,
      title: "The Loyal Toast",
      story: "It must be drunk from a very narrow glass.",
      triumph: "Drained to the last drop! The heir is above suspicion.",
      disaster: "The heir wears the glass for eleven years.",
    },
    Crisis {
      generation: 7,
      need: :no_nose,
      title: "The Silhouettes",
      story: "Every subject's profile is to be cut out, and filed in a small drawer.",
      triumph: "The drawer shuts, and the heir is forgotten.",
      disaster: "The heir is filed under N, O and P.",
    },
    Crisis {
      generation: 8,
      need: :nose_on(:elder),
      title: "The Glorious Landing",
      story: "The Beaks will rise if the firstborn can be sighted from the shore.",
      triumph: "Sighted a full day before the ship!",
      disaster: "The lookouts see only a ship, and go home to tea.",
    },
    Crisis {
      generation: 9,
      need: :no_nose,
      title: "The Hundred Snubs",
      story: "They have escaped from their island, and are in no mood for profiles.",
      triumph: "The heir is snubbed, and takes it as a compliment.",
      disaster: "The heir is given the island, and overhangs it.",
    },
    Crisis {
      generation: 10,
      need: :no_nose,
      title: "The Straight Line",
      story: "The Snubs are on parade, and the sergeant is looking along the rank.",
      triumph: "Not a hair out of line. The sergeant weeps.",
      disaster: "The heir is ordered back a pace, and another, and into the moat.",
    },
    Crisis {
      generation: 11,
      need: :no_nose,
      title: "The Tunnel",
      story: "The Snubs have built it snugly, and the heir has a window seat.",
      triumph: "The heir admires the view all the way through.",
      disaster: "The train is delayed, and the tunnel is widened.",
    },
    Crisis {
      generation: 12,
      need: :nose_on(:younger),
      title: "The Casting Vote",
      story: "The House is tied. The youngest member must lean one way or the other.",
      triumph: "The Noes have it!",
      disaster: "The ayes have it, and make the old joke about eyes.",
    },
  ],
)

// The ending is true of every win: both cousins marry, and each of them holds the blue.
pub proof fn is_won_only_by_two_homecomings(plan: Plan, cousin: Suitor) {
  require tale.puzzle.is_fulfilled_by(plan) and cousin.is_cousin()
  claim any i in 0..11 {
    plan.matches[i].spouse == cousin
      and families_of(tale.puzzle.court, plan)[i].spouse.plates.has(:blue)
  }
}
