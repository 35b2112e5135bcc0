// Every drawing is a list of shapes, from the back to the front. A sitter is drawn facing right,
// in a frame that's 130 wide and 160 high.

// Blue and pink aren't here, since they're kept for the plates and the Nose. The style sheet gives
// each sitter their own `skin`, `hair` and `cloth`.
pub type Paint = skin | hair | cloth | gold | orange | white | dark | blush | line | dot

pub data Shape { paint: Paint, path: Text }

pub fn shape(paint: Paint, path: Str) -> Shape { Shape { paint, path } }

pub fn disc(paint: Paint, x: F64, y: F64, radius: F64) -> Shape {
  arc = "a{radius} {radius} 0 1 0"
  shape(paint, "M{x - radius} {y} {arc} {2.0 * radius} 0 {arc} {-2.0 * radius} 0Z")
}

// Each color is printed apart from its outline, so that the two can miss each other slightly.
pub view Shapes(shapes: [Shape], ...g) {
  <g ...>
    for i, it in shapes key i {
      if it.paint != :line { <path class="fill paint-{it.paint.name}" d={it.path}/> }
      if it.paint is not (:blush | :dot) { <path class="outline" d={it.path}/> }
    }
  </g>
}
