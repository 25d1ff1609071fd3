import ./user { after_typing, escape }

test "a cleanup is previewed, made on y and can be undone" {
  lines: List<Text> = [".", "pc-1 dns=a", "pc-2 dns=a"]
  user = after_typing("c", lines)
  expect user.shows("from 2 stored values to 1.") and user.fleet() == lines
  expect user.shows("Acme dns (inherited) a") and user.shows("pc-2 dns a (inherited)")
  expect after_typing("cy", lines).fleet() == [". dns=a", "pc-1", "pc-2"]
  expect after_typing(each("c{escape}y", "cyu"), lines).fleet() == lines
  expect after_typing("cyc", lines).shows("Nothing to clean up.")
}
