// Four centuries of hats and collars. A costume comes from the date, and is never inherited.
import ../rules/plan { Generation }
import ../rules/plates { Side }
import ./shapes { Shape, disc, shape }

pub type Era = tudor | ruff | cavalier | georgian | regency | victorian
pub data Costume { clothes: List<Shape>, hat: List<Shape> = [] }

pub fn year(generation: Generation) -> Int { 1500 + 35 * (generation - 1) }

pub fn era(generation: Generation) -> Era { Era.all[(generation - 1) / 2] }

pub fn bareheaded(era: Era) -> Costume { Costume { clothes: clothes(era) } }

pub fn crowned(era: Era) -> Costume {
  points = shape(:gold, "M36 54 L29 24 L46 38 L59 18 L72 37 L89 23 L85 53 Q60 46 36 54Z")
  pearls = [disc(:white, 29, 22, 3.5), disc(:white, 59, 17, 3.5), disc(:white, 89, 21, 3.5)]
  Costume { clothes: clothes(era), hat: [points, disc(:orange, 60, 40, 4)] + pearls }
}

// Whoever stands on the left of a marriage is dressed as the lord.
pub fn married(era: Era, side: Side) -> Costume {
  Costume {
    clothes: clothes(era),
    hat: if side == :left { lords_hat(era) } else { ladys_hat(era) },
  }
}

fn clothes(era: Era) -> List<Shape> {
  [shape(:cloth, "M16 153 C18 136 32 130 45 127 Q58 134 72 128 C90 131 102 138 105 153Z")]
    + collar(era)
}

fn collar(era: Era) -> List<Shape> {
  match era {
    :tudor => [
      shape(
        :white,
        "M45 124 Q50 142 62 153 H38 Q28 144 28 132Z M72 126 Q76 140 72 153 H92 Q94 142 88 131Z",
      ),
      shape(:line, "M37 134 v4 M46 144 v4 M82 136 v4 M83 146 v3"),
      disc(:gold, 64, 141, 4),
    ]
    :ruff => [
      shape(
        :white,
        "M44 120 Q58 130 76 126 L96 124 q7 5 0 9 q2 8 -8 7 q-2 8 -11 4 q-5 7 -12 1 "
          + "q-7 5 -12 -2 q-9 3 -11 -5 q-10 0 -8 -8 q-9 -3 -4 -11Z",
      ),
      shape(
        :line,
        "M34 130 l10 -4 M42 138 l7 -8 M53 143 l3 -10 M65 145 v-11 M77 144 l-4 -11 M88 140 l-7 -9",
      ),
    ]
    :cavalier => [
      shape(
        :white,
        "M45 124 L68 131 L62 148 q-5 5 -9 -1 q-7 4 -10 -3 q-8 2 -9 -5 q-7 -1 -4 -8Z "
          + "M68 131 L73 127 L93 136 q1 7 -6 6 q-1 8 -9 5Z",
      ),
      disc(:gold, 69, 133, 3),
    ]
    :georgian => [
      shape(:gold, "M42 128 L58 153 H48 L34 131Z"),
      shape(
        :white,
        "M45 122 Q58 129 71 125 q12 3 8 10 q8 5 1 10 q2 8 -9 7 q-9 -6 -7 -18 Q52 134 45 130Z",
      ),
      shape(:line, "M68 135 q5 3 11 0 M70 144 q5 3 10 1"),
    ]
    :regency => [
      shape(:dark, "M43 117 L71 126 L73 136 Q56 138 42 130Z"),
      shape(:gold, "M19 139 Q30 128 44 137 L43 148 H19Z"),
      shape(:line, "M19 140 H44 M25 141 v7 M31 141 v7 M37 141 v7"),
      disc(:gold, 70, 145, 2.5),
      disc(:gold, 84, 144, 2.5),
    ]
    :victorian => [
      shape(:white, "M45 121 L71 126 L80 132 L72 153 L45 129Z"),
      shape(:dark, "M70 135 L59 129 V141Z M70 135 L82 129 V141Z"),
      shape(:line, "M38 131 L44 144 L50 142 L56 153"),
    ]
  }
}

fn lords_hat(era: Era) -> List<Shape> {
  match era {
    :tudor => [
      shape(:white, "M56 38 C46 16 24 16 13 36 C26 30 34 36 40 46Z"),
      shape(:cloth, "M32 54 C12 44 38 30 64 30 C92 30 106 44 86 51Z"),
      shape(:dark, "M27 58 Q58 44 94 50 L92 56 Q60 52 30 64Z"),
      disc(:gold, 70, 42, 3.5),
    ]
    :ruff => [
      shape(:cloth, "M35 52 L42 17 Q58 10 74 16 L84 50Z"),
      shape(:gold, "M37 42 Q60 36 81 40 L84 50 L35 53Z"),
      shape(:dark, "M22 58 Q56 42 98 51 Q96 57 86 56 Q56 54 22 62Z"),
    ]
    :cavalier => [
      shape(:cloth, "M36 50 Q36 26 60 26 Q80 26 84 46Z"),
      shape(:dark, "M11 64 Q50 42 112 34 Q106 54 76 56 Q40 58 11 64Z"),
      shape(:white, "M72 38 C66 10 24 8 12 44 l9 -6 l1 8 l8 -10 l4 7 l6 -10 l6 7 l5 -8Z"),
    ]
    :georgian => [
      shape(:cloth, "M38 42 Q58 16 82 40Z"),
      shape(:gold, "M16 38 Q42 44 60 26 Q78 44 106 38 Q100 56 84 55 Q58 52 32 60 Q20 54 16 38Z"),
      shape(:dark, "M23 45 Q44 48 60 34 Q76 48 98 44 Q94 55 84 55 Q58 52 32 60Z"),
    ]
    :regency => [
      shape(:dark, "M11 60 C30 46 34 18 60 18 C84 18 90 42 110 54 Q60 50 11 60Z"),
      disc(:white, 66, 35, 8),
      disc(:orange, 66, 35, 4),
    ]
    :victorian => [
      shape(:dark, "M37 52 L33 13 Q58 8 84 12 L82 50Z"),
      shape(:cloth, "M36 41 Q60 38 82 39 V50 L37 53Z"),
      shape(
        :dark,
        "M22 52 Q28 56 38 51 Q60 47 82 49 Q92 50 98 45 Q98 56 84 56 Q56 54 32 61 Q22 60 22 52Z",
      ),
    ]
  }
}

fn ladys_hat(era: Era) -> List<Shape> {
  match era {
    :tudor => [
      shape(:white, "M24 12 C10 30 18 50 10 76 L21 70 C28 50 22 32 24 12Z"),
      shape(:cloth, "M33 62 L24 12 L80 44Z"),
      shape(:gold, "M30 59 Q52 40 79 41 L85 50 Q56 48 33 68Z"),
    ]
    :ruff => [
      shape(:cloth, "M28 64 C14 34 42 16 64 22 Q82 28 84 50 Q52 42 28 64Z"),
      disc(:white, 33, 47, 3),
      disc(:white, 41, 36, 3),
      disc(:white, 54, 31, 3),
      disc(:white, 67, 33, 3),
      disc(:white, 76, 41, 3),
    ]
    :cavalier => [
      shape(:white, "M56 46 L46 20 q4 -9 11 -4 q6 -8 12 -1 q9 -5 12 3 q10 0 8 9 L76 48Z"),
      shape(:line, "M57 16 L62 42 M69 15 L67 42 M81 18 L72 44"),
      shape(:cloth, "M27 64 C24 36 62 34 82 44 L84 52 Q52 46 27 64Z"),
    ]
    :georgian => [
      shape(:white, "M58 36 V11 Q76 20 80 34Z M54 35 V15 Q40 22 36 35Z"),
      shape(:cloth, "M22 34 L34 39 H84 L102 32 Q94 54 76 53 H42 Q26 52 22 34Z"),
      disc(:gold, 46, 46, 2.5),
      disc(:gold, 60, 46, 2.5),
      disc(:gold, 74, 46, 2.5),
    ]
    :regency => [
      shape(:cloth, "M32 70 L17 46 Q26 28 46 27 L62 48Z"),
      shape(:gold, "M32 72 C36 40 66 20 104 32 Q102 48 90 55 Q56 48 32 72Z"),
      shape(:line, "M48 52 Q70 34 98 39"),
      disc(:white, 42, 42, 6),
      disc(:orange, 42, 42, 2),
    ]
    :victorian => [
      shape(:cloth, "M14 52 Q52 32 108 50 Q62 62 14 52Z"),
      shape(:white, "M24 20 L46 30 Q58 24 66 27 C66 12 84 14 82 26 C80 48 46 50 38 38Z"),
      shape(:orange, "M82 20 L92 24 L82 27Z"),
      shape(:line, "M50 34 Q58 42 68 34"),
      disc(:dot, 76, 22, 1.4),
    ]
  }
}
