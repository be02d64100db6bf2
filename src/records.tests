// The records of one table.
import server/scenarios { CommandResult, run_command }
import ./edition { Question }
import ./helpers/command { with_tool }
import ./helpers/editions { expect_records }
import ./helpers/reading { read }
import ./helpers/samples { paid_2023, records_2023 }
import ./models/books { Book, Style }

test "records has a line for each figure, and none for the future" with scenarios {
  with_tool(() => {
    expect run_command("records 2023") == CommandResult { stdout: records_2023 }
    expect run_command("records -", input: paid_2023) == CommandResult { stdout: records_2023 }
  })
}

test "every arrangement gives the book's own figures" (book: Book, style: Style) {
  text = books.written(book, style)
  if books.is_ambiguous(book, style) {
    expect read(text) fails Question { topic: :layout, .. }
    return
  }

  expect_records(read(text).triangle, book, style)
}
