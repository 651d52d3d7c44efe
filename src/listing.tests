// The proofs end at the image, so these read the printed page back and compare it with that.
import ./samples { random_board }

// The rows below one title, each split into its cells.
fn section(page: Str, title: Str) -> List<List<Text>> {
  text = page.split_text("\n\n").first_where(part => part.starts_with("{title}\n"))
    else panic("no such title")
  text.lines()[2..].map(
    line => line.split_text("  ").filter(cell => not cell.is_blank()).map(cell => copy cell.trim())
  )
}

fn flash(page: Str, title: Str, column: Size) -> List<u8> {
  digits = section(page, title)
    .filter(cells => column < cells.size)
    .map(cells => cells[column].replace(" ", ""))
  codec.from_hex(digits.join("")) else panic("that column isn't hex")
}

test "the bytes and the costs that are printed are the image's" (seed: u64) {
  board = random_board(seed)
  plan = Plan.of(board)
  image = Image.of(board, plan)
  page = listing(board, plan, image)

  var bytes = List<u8>()
  for row in image.tables.lines { bytes.extend(row) }
  for row in image.tables.dispatchers { bytes.extend(row) }
  for row in image.tables.tasks { bytes.extend(row) }
  if image.tables.alarm is some(row) { bytes.extend(row) }
  for row in image.tables.delays { bytes.extend(row) }
  bytes.extend(image.tables.masks)
  delays = if plan.delayed.has(true) {
    flash(page, "Alarm", 2) + flash(page, "Delayed starts", 3)
  } else {
    []
  }

  expect bytes
    == flash(page, "Interrupt lines", 4)
      + flash(page, "Dispatchers", 4)
      + flash(page, "Started tasks", 5)
      + delays
      + flash(page, "Masking levels", 2)
  expect page.contains("Flash: {bytes.size.with_commas()} bytes")

  var ram = 0
  for cells in section(page, "RAM") {
    expect cells[0].to_int() == ram
    ram += cells[1].to_int() else panic("a region's size isn't a number")
  }

  expect ram == image.layout.bytes and page.contains("RAM:   {ram.with_commas()} bytes")
}
