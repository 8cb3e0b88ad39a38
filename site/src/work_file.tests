import ./sample

test "a file reads back as the work that it was written from" (paper: Workpaper) {
  expect read(write(paper)) == paper
}

test "any other file is refused" {
  paper = Workpaper(sample.example())
  whole = write(paper)
  other = each(
    "",
    "\{}",
    "null",
    sample.example().seller.ledger,
    whole.first_bytes(whole.size / 2),
    whole.first_bytes(whole.size - 1),
    whole + whole,
    whole.replace(`"closing"`, `"from_a_later_version":1,"closing"`),
    json.encode(paper),
  )
  expect read(other) is none
}
