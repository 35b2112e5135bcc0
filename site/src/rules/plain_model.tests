// A plain model of README.md's rules of inheritance, which calls none of the code that works out
// or traces a dynasty. Each plate carries a list of the hands that it has been in.
import ./dynasty { Place, Role }
import ./people { Court, Dowry }
import ./plan { Plan }
import ./plates { Birth, Side }
import ./tracing { Slot }

// The latest hand is first.
pub data Held { ink: Text, hands: List<Slot> = [] }

table inks_of(dowry: Dowry) -> List<Text> {
  :both    => ["pink", "pink"]
  :left    => ["pink", "blank"]
  :right   => ["blank", "pink"]
  :neither => ["blank", "blank"]
}

fn hand_to(edit tree: Map<Place, List<Held>>, generation: Int, role: Role, take pair: List<Held>) {
  place = Place { generation, role }
  for i in 0..2 { pair[i].hands.insert(0, Slot { place, side: Side.all[i] }) }
  tree[place] = pair
}

pub fn held_by(tree: Map<Place, List<Held>>, generation: Int, role: Role) -> List<Held> {
  tree.get(Place { generation, role }) else panic("nobody is there")
}

// Everyone's two plates, left first, down to the first empty marriage.
pub fn deal(court: Court, plan: Plan) -> Map<Place, List<Held>> {
  var tree = Map<Place, List<Held>>(), heir = Birth.elder
  hand_to(edit tree, 1, :born(heir), [Held { ink: "blue" }, Held { ink: "pink" }])
  for i, arranged in plan.matches {
    suitor = arranged.spouse else break
    is_lord = suitor.title().starts_with("Lord")
    var brought = List.filled(2, Held { ink: "blank" })
    if arranged.forebear is some(generation) {
      spare = Birth.all[1 - Int(plan.matches[generation - 2].successor)]
      side = if is_lord { 0 } else { 1 }
      brought[side] = held_by(tree, generation, :born(spare))[side]
    } else {
      brought = inks_of(court.dowries[Int(suitor)]).map(ink => Held { ink })
    }

    hand_to(edit tree, i + 1, :spouse, brought)
    (spouse, parent) = (held_by(tree, i + 1, :spouse), held_by(tree, i + 1, :born(heir)))
    (lord, lady) = if is_lord { (spouse, parent) } else { (parent, spouse) }
    hand_to(edit tree, i + 2, :born(:elder), [lord[0], lady[0]])
    hand_to(edit tree, i + 2, :born(:younger), [lord[1], lady[1]])
    heir = arranged.successor
  }

  tree
}
