// The drawing of each feature that a face can inherit.
import ../rules/faces { Chin, Eye, Hair, Mouth, Skin }
import ./shapes { Shape, disc, shape }

pub const snub_nose: List<Shape> = [shape(:skin, "M86 75 Q89 82 95 80 Q101 81 99 87 Q96 92 85 91")]

pub fn head(chin: Chin) -> List<Shape> {
  brow = "M34 72 C34 52 46 44 62 44 C78 44 87 54 88 70 L89 96"
  neck = "L70 136 L46 136 L46 106 C38 98 34 86 34 72Z"
  [shape(:skin, "{brow} {jaw(chin)} {neck}"), shape(:line, crease(chin))]
}

table jaw(chin: Chin) -> Str {
  :jutting  => "L88 105 C99 104 105 111 101 118 C96 124 80 120 70 117"
  :double   => "C94 104 94 111 87 113 C92 122 82 128 70 126"
  :receding => "Q89 106 81 107 Q79 112 69 112 Q68 117 73 120 L70 124"
  :square   => "L93 105 L93 120 Q93 123 89 123 L70 122"
}

table crease(chin: Chin) -> Str {
  :jutting  => "M70 117 Q62 114 58 108"
  :double   => "M87 113 Q78 117 70 112 M70 126 Q62 124 58 117"
  :receding => "M69 112 Q64 111 61 108"
  :square   => "M70 122 L58 119 L55 108 M88 114 v4"
}

pub fn hair(style: Hair) -> List<Shape> {
  match style {
    :curls => [
      shape(
        :hair,
        "M82 54 a9 9 0 0 0 -12 -13 a10 10 0 0 0 -18 -1 a10 10 0 0 0 -17 9 "
          + "a10 10 0 0 0 -9 17 a10 10 0 0 0 -2 18 a10 10 0 0 0 6 17 a9 9 0 0 0 17 -1 "
          + "a8 8 0 0 0 6 -14 a8 8 0 0 0 4 -15 a8 8 0 0 0 9 -11 a9 9 0 0 0 16 -6Z",
      ),
      shape(:line, "M33 72 a4 4 0 1 1 6 4 M34 92 a4 4 0 1 0 5 -5 M44 58 a4 4 0 1 1 6 4"),
    ]
    :bob => [
      shape(
        :hair,
        "M89 60 C86 44 74 39 60 39 C38 39 27 54 27 76 C27 90 26 98 22 106 "
          + "Q38 114 56 106 C59 92 59 74 60 62Z",
      ),
      shape(:line, "M37 72 Q37 92 33 106 M48 70 Q49 92 45 108"),
    ]
    :spikes => [
      shape(
        :hair,
        "M86 56 L88 44 L78 44 L75 34 L66 40 L58 33 L51 41 L39 38 L37 48 L21 51 "
          + "L29 61 L15 69 L28 76 L17 89 L32 89 L28 105 L42 97 L47 104 L56 80 L58 64 L70 54Z",
      ),
      shape(:line, "M46 68 L35 69 M45 80 L37 84"),
    ]
    :waves => [
      shape(
        :hair,
        "M87 58 C84 42 70 38 58 39 C38 40 28 54 28 70 C28 80 18 84 20 96 "
          + "C22 104 14 108 16 118 C20 130 40 130 46 120 C52 112 46 104 52 96 "
          + "C60 86 54 76 62 68 C68 62 76 54 87 58Z",
      ),
      shape(
        :line,
        "M42 62 C40 80 29 84 30 96 S24 110 26 118 M51 68 C48 84 41 88 41 98 S38 112 35 120",
      ),
    ]
  }
}

pub fn eye(style: Eye) -> List<Shape> {
  match style {
    :round => [
      disc(:white, 75, 75, 7),
      disc(:dot, 77.5, 75, 2.6),
      shape(:line, "M68 65 Q75 61 82 65"),
    ]
    :sleepy => [
      shape(:white, "M67 74 H83 Q82 81 75 81 Q68 81 67 74Z"),
      shape(:dot, "M74 74 a3.5 4.5 0 0 0 7 0Z"),
      shape(:line, "M67 74 Q75 66 83 74 M70 84 Q75 86 80 84"),
    ]
    :merry => [
      shape(:dot, "M68 79 Q75 64 84 79 Q75 72 68 79Z"),
      shape(:line, "M69 77 l-5 -1 M71 74 l-4 -4 M71 66 Q77 63 83 67"),
    ]
    :spectacled => [
      disc(:gold, 77, 75, 10), disc(:white, 77, 75, 6.5), disc(:dot, 79, 75, 2),
      shape(:line, "M67 74 L56 76"),
    ]
  }
}

pub fn mouth(style: Mouth) -> List<Shape> {
  match style {
    :grin => [shape(:white, "M89 97 Q80 99 72 94 Q75 106 88 103Z"), shape(:line, "M70 96 l4 -4")]
    :pout => [shape(:orange, "M80 100 Q87 92 94 96 L90 100 L94 103 Q87 108 80 100 H90")]
    :toothy => [shape(:white, "M81 98 v8 h5 v-8 v8 h5 v-9"), shape(:line, "M73 95 Q80 100 91 97")]
    :glum => [shape(:line, "M89 98 Q79 96 74 106 M88 103 h-4")]
  }
}

pub fn cheek(skin: Skin) -> List<Shape> {
  if skin != :freckled { return [disc(:blush, 66, 90, 6.5)] }
  [(63.0, 87.0), (68.0, 89.0), (73.0, 88.0), (61.0, 93.0), (66.0, 94.0), (79.0, 89.0)].map(
    ((x, y)) => disc(:dot, x, y, 1)
  )
}
