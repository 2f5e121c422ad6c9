import ./names { key_of }

fn padding(name: Str, newcomer: Str, fillers: [Text]) -> Padding? {
  find_padding(Pairing {
    registered: key_of(name),
    spelling: name,
    newcomer: key_of(newcomer),
    max_distance: 1,
    fillers: Fillers.of(fillers),
  })
}

fn Trimmings.around(self, stem: Str) -> Text { (@before + ["[{stem}]"] + @after).join(" ") }

fn reading(name: Str, newcomer: Str) -> Text? {
  found = try padding(name, newcomer, ["js", "node", "nodejs", "py", "python", "s"])
  stem = if found.slip is none { found.stem } else { "{found.stem}~" }
  "{found.in_registered.around(found.stem)} > {found.in_newcomer.around(stem)}"
}

test reading {
  "opencv", "node-opencv"       => some("[opencv] > node [opencv]")
  "py-opencv", "opencv"         => some("py [opencv] > [opencv]")
  "py-opencv", "opencv-js-js"   => some("py [opencv] > [opencv] js js")
  "opencv", "py-opecnv"         => some("[opencv] > py [opencv~]")
  "opencv", "py-opncv"          => some("[opencv] > py [opencv~]")
  "tokio", "py-tokiox"          => none
  "opencv", "py-opecn"          => none
  "opencv", "@opencv"           => none
  "py-opencv", "@py/opecnv"     => some("py [opencv] > py [opencv~]")
  // No slip comes first, then the longest stem, and then the fewest fillers.
  "opencv-js", "py-opencv-s"    => some("[opencv] js > py [opencv] s")
  "opencv-js", "py-opencv-js"   => some("[opencvjs] > py [opencvjs]")
  "node-js-ab", "ab-node-js-py" => some("nodejs [ab] > [ab] nodejs py")
  "jsjs-x", "jsjs-x-py"         => some("[jsjsx] > [jsjsx] py")
}

test "of two places for a stem, the one with fewer fillers is taken" {
  found = padding("aa", "xaaa", ["a", "x", "xa"]) else panic("it's padded")
  expect found.in_newcomer.around(found.stem) == "xa [aa]"
}

test "a slip's position counts all that the registered name has before it" {
  (newcomer, slip) = each(
    ("xopencv", Slip.added(5, 'x')),
    ("opecnv", Slip.swapped(8, 'n', 'c')),
    ("opencvx", Slip.added(13, 'x')),
  )
  expect padding("@py/\u{200b}open\u{ad}cv/js", newcomer, ["py", "js"])?.slip == slip
  expect padding("py-opencv", "opencvx", ["py"])?.slip == :added(8, 'x')
}

test "a letter that passes for two can't make one of them pass for the other" {
  expect padding("hash", "\u{3b7}ash-\u{3b7}ode", ["node"]) is not none
  expect padding("hash", each("nash-node", "hash-hode"), ["node"]) is none
}
