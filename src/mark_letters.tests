// Marks as text, for tests: blank, weak, strong and kept.
import ./marks { Mark }

const letters = ".wS#"

pub fn spell(row: [Mark]) -> Text { row.map(mark => "{Char(letters[Int(mark)])}").join("") }

pub fn marks_of(rows: [Str]) -> List<List<Mark>> {
  rows.map(
    row => row.bytes.map(letter => Mark.all[letters.find(letter) else panic("no such mark")])
  )
}
