import ./names { key_of, text_of }
import ./plain { plain_distance }

fn catalog_of(names: [Text], fillers: [Text] = []) -> Catalog {
  var catalog = Catalog.new(Fillers.of(fillers))
  for name in names {
    catalog.put(key_of(name), Listing { name, owner: "ann", popularity: 0 })
  }

  catalog
}

fn Catalog.names_to_compare(self, newcomer: Str, max_distance: u8) -> List<Text> {
  @candidates(key_of(newcomer), max_distance).map(key => text_of(key)).sorted()
}

test "each index adds its own candidates, and a name that's in two is offered once" {
  catalog = catalog_of(["lodas", "10da5h", "dash-lo", "lodahs", "tokio", "rocket", "lloodash"])
  expect catalog.names_to_compare("lodash", 1) == ["10da5h", "dashlo", "lodahs", "lodas"]
}

// Every name of this size from four characters, of which only o and 0 look alike.
fn all_names(size: Size) -> List<Text> {
  if size == 0 { return [""] }
  all_names(size - 1).flat_map(start => ["a", "b", "o", "0"].map(last => start + last))
}

// A label that says too little gives the right reports, and only shows in what's compared.
test "among names that are all much alike, a check compares only those that one index has to offer" {
  max_distance = u8(each(0..=2))
  names = all_names(4) + all_names(5) + all_names(6)
  catalog = catalog_of(names)
  for newcomer in ["aaaaa", "aabbo", "bo0ab", "0000b0", "oabx", "tokio"] {
    letters = newcomer.replace("0", "o").char_list()
    worth_comparing = names.filter(name => {
      undisguised = name.replace("0", "o").char_list()
      plain_distance(undisguised, letters) <= max_distance
        or undisguised.sorted() == letters.sorted()
    })

    expect catalog.names_to_compare(newcomer, max_distance) == worth_comparing.sorted()
  }
}

test "with fillers, the names that may share a stem are compared too, and no others" {
  names = [
    "opencv", "opencv-py", "@js/0pencv", "@open/cv", "opencl", "opencv-cli", "js-tokio", "tokyo",
  ]
  catalog = catalog_of(names.map(name => "{name}"), ["js", "py"])
  expect catalog.names_to_compare("py-opencv-js", 0)
    == ["@js/0pencv", "@open/cv", "opencv", "opencvpy"]
  expect catalog.names_to_compare("py-opencv-js", 2)
    == ["@js/0pencv", "@open/cv", "opencl", "opencv", "opencvpy"]
  expect catalog.names_to_compare("tokio", 0) == ["jstokio"]
  expect catalog.names_to_compare("py-toky-py", 1).is_empty()
}

test "without fillers, a name is filed and looked up under nothing more" {
  expect Fillers.of([]).cores(key_of("@js/opencv")).is_empty()
}
