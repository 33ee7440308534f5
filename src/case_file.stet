// What people write in a case. Each paper is private, and its owner is the case.
import server/private_rows { Private }
import ./discipline { Paper }
import ./state { State }

pub fn add(edit db: State, number: Int, paper: Paper, text: Str) {
  if not text.is_blank() {
    db.papers.insert((number, paper.name), Private("{number}", Text(text)))
  }
}
