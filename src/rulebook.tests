fn read_files(sources: [Str]) -> Rulebook {
  var rulebook = Rulebook()
  for source in sources { rulebook.add_file(source) }
  rulebook
}

test "a file of another shape is refused" {
  source = each(
    "",
    "[]",
    `{"Tag":[]}`,
    `{"Tag":null}`,
    `{"Tag":{"depend":{}}}`,
    `{"Tag":{"depends":null}}`,
    `{"Tag":{"depends":["gap"]}}`,
    `{"Tag":{"depends":{"gap":"Size"}}}`,
    `{"Tag":{"depends":{"gap":null}}}`,
    `{"Tag":{"depends":{"gap":[1]}}}`,
  )

  expect read_files([source]) fails json.Error { .. }
}

test "there may be nothing to say" {
  expect read_files([`{}`, `{"Tag":{}}`, `{"Tag":{"depends":{}}}`]).stated.is_empty()
}

// Two rules for one component: in two files, or in one that repeats a name at each level.
fn read_both(first: Str, second: Str, layout: Int) -> Rulebook {
  (before, after) = (`{"Tag":{"depends":{`, "}}}")
  if layout == 3 {
    return read_files([before + first + after, before + second + after])
  }

  between = [`}},"Tag":{"depends":{`, `},"depends":{`, ","][layout]
  read_files([before + first + between + second + after])
}

test "no rule is dropped, however the rules are laid out" {
  stated = read_both(`"gap":["Size"]`, `"radius":[]`, each(0..4)).stated
  expect stated.map((topic, axes) => "{topic.subject}: {axes.keys().join(",")}")
    == ["gap: Size", "radius: "]
}

test "a rule may be repeated, with its axes in any order" {
  stated = read_both(`"gap":["Size","State"]`, `"gap":["State","Size","State"]`, each(0..4)).stated
  expect stated.size == 1 and stated.all((_, axes) => axes.keys().sorted() == ["Size", "State"])
}

test "two sets of axes for one subject are refused" {
  other = each(`"gap":[]`, `"gap":["State"]`, `"gap":["Size","State"]`)
  expect read_both(`"gap":["Size"]`, other, each(0..4)) fails Conflict {
    topic: Topic { component: "Tag", subject: "gap" },
  }
}

test "two components may have different axes for one subject" {
  source = `{"Tag":{"depends":{"gap":["Size"]}},"Chip":{"depends":{"gap":[]}}}`
  expect read_files([source]).stated.size == 2
}
