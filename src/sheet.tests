import ../share/wear { day }
import ./helpers { entry }

fn contents(text: Str) -> List<Content> { read(text, day("2027-02-01")).map(line => line.content) }

test "a sheet may be saved or pasted, with its columns in any order" {
  text = each(
    "row,column,wall\n3,12,0.95",
    "\u{feff}Wall (mm);Col;Row;Note\r\n0,95;12;3;pitted\r\n\r\n",
    "\nRow\tColumn\tDate\tThickness\n 3\t12\t2027-02-01\t0.950\n",
  )
  expect contents(text) == [:entry(entry("2027-02-01", 3, 12, 0.95))]
}

test "a line's own date comes before the usual one" {
  expect contents("row,column,wall,date\n1,1,1,2020-01-01\n1,1,1,")
    == [:entry(entry("2020-01-01", 1, 1, 1.0)), :entry(entry("2027-02-01", 1, 1, 1.0))]
  expect read("row,column,wall\n1,1,1", none)[0].content is :unreadable(_)
}

test "a line that isn't a reading is never guessed at" {
  line = each("0,1,1", "1,x,1", "1,1,", "1,1", "1,1,-1", "1,1,0.9005", "1,1,1,15")
  expect read("row,column,wall\n\n{line}", day("2027-02-01"))
    is [SheetLine { number: 3, content: :unreadable(_) }]
}

test "a reading between two ditto marks isn't taken for a note" {
  expect contents(
    "row\tcolumn\twall\tnote\n1\t1\t1.1\tpitted\n1\t2\t1.0\t\"\n1\t3\t0.4\t\""
  ) fails e and e.message.starts_with("Line 3 has a quote")
}

test "a sheet needs a header, and from 1 to 10,000 readings" {
  expect contents("1,1,0.9") fails e and e.message.starts_with("The first line has to name")
  expect contents(each("", "row,column,wall\n")) fails e
    and e.message == "There are no readings in that."
  expect contents("row,column,wall\n" + "1,1,1\n".repeat(10_001)) fails e
    and e.message == "Import up to 10,000 readings at a time."
}

test "any text is read or refused" (text: Text) {
  _ = contents("row,column,wall\n{text}") catch _ { return }
}
