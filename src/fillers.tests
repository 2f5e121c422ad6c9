import ./names { text_of }

test "fillers lose their order, their repeats and all that isn't compared" {
  fillers = Fillers.of(["py", "Node.JS", "@js/", "J\u{200b}S", "py"])
  expect fillers.words.map(word => text_of(word)) == ["js", "nodejs", "py"]
}
