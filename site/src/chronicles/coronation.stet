import ../rules/chronicle { Chronicle }
import ../rules/history { Crisis }

pub const tale = Chronicle(
  title: "The Coronation",
  preface: "History has three appointments with the family Nose. It must be punctual for two, and on no account attend the other.",
  ending: "And so the Nose came to the throne, arriving some moments before the monarch.",
  lords: [:left, :neither, :right, :left, :both, :right],
  ladies: [:right, :left, :neither, :right, :neither, :left],
  crises: [
    Crisis {
      generation: 4,
      need: :nose,
      title: "The Great Fire",
      story: "A bun is smoldering in the palace cellar. Somebody must smell it.",
      triumph: "Smoke, smelled through nine floors and a head cold! The palace is saved, and so is most of the bun.",
      disaster: "The little snub nose slept beautifully. The palace is now a meadow.",
      picture: :fire,
    },
    Crisis {
      generation: 7,
      need: :no_nose,
      title: "The Wanted Posters",
      story: "The Nose is on every poster in the land. It runs to a second sheet.",
      triumph: "The constables hold up the poster, look at the heir, and apologize for the trouble.",
      disaster: "Arrested while hiding round a corner, by a constable who was not yet at the corner.",
      picture: :posters,
    },
    Crisis {
      generation: 12,
      need: :nose,
      title: "The Coronation",
      story: "The crown is two sizes too large. Something has to stop it.",
      triumph: "The crown descends, slips, and is caught magnificently. Long live the Nose!",
      disaster: "The crown meets no resistance, and is worn for the whole reign as a collar.",
      picture: :crowning,
    },
  ],
)
