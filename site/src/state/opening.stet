// Opening another chronicle, which ends whatever the player was doing in this one.
import ../chronicles/library { Book }
import ./carrying
import ./game
import ./planning

pub fn open(book: Book) {
  if book == game.book { return }
  carrying.call_off()
  planning.put_everything_down()
  game.open(book)
}
