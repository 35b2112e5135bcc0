import ../rules/chronicle { Chronicle }
import ../rules/history { Crisis }

pub const tale = Chronicle(
  title: "The Exile",
  preface: "The Nose is about to be banished, and the whole court is pink. Send the blue abroad, and let a cousin bring it home.",
  ending: "The Nose came home with a slight accent, and was never asked to leave again.",
  lords: [:both, :both, :both, :both, :both],
  ladies: [:both, :both, :both, :both, :both],
  crises: [
    Crisis {
      generation: 3,
      need: :nose,
      title: "The Royal Portrait",
      story: "The King wants someone to stand beside him, and make his own nose look small.",
      triumph: "The King looks dainty! But he is mostly behind the Nose, and he never forgets it.",
      disaster: "The King is seen to have the largest nose in the picture. The painter flees.",
    },
    Crisis {
      generation: 5,
      need: :no_nose,
      title: "The Banishment",
      story: "By royal decree, no part of the Nose may remain in the kingdom.",
      triumph: "The bailiffs search the heir's face, and leave with nothing.",
      disaster: "The heir is marched over the border, turns round, and is guilty again.",
    },
    Crisis {
      generation: 6,
      need: :no_nose,
      title: "The Customs House",
      story: "The officers have orders to look for smuggled Noses.",
      triumph: "Nothing to declare! They confiscate a cheese, to be safe.",
      disaster: "The heir declares it as a marrow. It sneezes.",
    },
    Crisis {
      generation: 7,
      need: :no_nose,
      title: "The Informer",
      story: "A neighbor watches the shadows on the blind, hoping for a reward.",
      triumph: "Thirty years of flat shadows. The neighbor takes up fishing.",
      disaster: "The shadow needs two windows. The neighbor buys a yacht.",
    },
    Crisis {
      generation: 8,
      need: :no_nose,
      title: "The Petition",
      story: "To beg a pardon, the heir must touch the floor with their forehead.",
      triumph: "A flawless grovel! The King will think about it.",
      disaster: "The forehead stops a yard short. The King takes it for pride.",
    },
    Crisis {
      generation: 9,
      need: :nose_on(:younger),
      title: "The Pardon",
      story: "The Nose is forgiven! Through a clerk's error, this applies only to younger children.",
      triumph: "Bells ring, and both halves of the city gate are opened for it!",
      disaster: "The band waits on the quay all week, and then sends a bill.",
    },
    Crisis {
      generation: 12,
      need: :nose,
      title: "The Jubilee",
      story: "The town has built an arch in the shape of the family profile.",
      triumph: "The heir passes through sideways, with an inch to spare!",
      disaster: "The heir passes through with so much room that the mayor resigns.",
    },
  ],
)
