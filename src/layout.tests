// Draws the tree, with ? after a parent and each column's position after =.
fn draw(among: [Branch]) -> Text {
  among
    .map(branch => {
      mark = if branch.role is :names { "?" } else { "" }
      columns = branch.columns.map(column => "={column.position}").join("")
      children = if branch.children.is_empty() { "" } else { "({draw(branch.children)})" }
      "{branch.step.text()}{mark}{columns}{children}"
    })
    .join(" ")
}

// Returns the tree for a sheet that's alone in its folder.
fn tree_of(name: Str, headings: [Text]) -> List<Branch> {
  columns = place(name, headings)
  items = SheetItems(name, columns.map(column => column.heading.path[..]))
  var all_homes = Homes()
  all_homes.add(items)
  tree(columns, items, all_homes)
}

fn tree_for(name: Str, headings: Str) -> Text {
  draw(tree_of(name, headings.split(',').map(text => "{text}"))) catch e {
    "{e.position}: {e.message}"
  }
}

test "identifiers come first and items are in order, wherever their columns are" {
  expect tree_for("grants.csv", "a/10/x,a/2/x,,#,id,b/c,b/c")
    == "grants(0(id=4 #=3 a(2(x=1) 10(x=0)) b(c=5=6)))"
}

test "a sheet creates its innermost items, and whatever is in the list that it's named after" {
  headings = "id,a/0/id,a/0/b/0/x"
  expect tree_for("Grants.CSV", headings) == "grants(0(id=0 a(0(id=1 b(0(x=2))))))"
  expect tree_for("a.csv", headings) == "grants(0?(id=0 a(0(id=1 b(0(x=2))))))"
  expect tree_for(each("a.b.csv", "other.csv"), headings)
    == "grants(0?(id=0 a(0?(id=1 b(0(x=2))))))"
  expect tree_for("notes.csv", "id,note") == "grants(0?(id=0 note=1))"
}

test "a list's exact name counts at any length, unless to-csv could give it to an inner list" {
  (length, ending) = (each(199, 200, 201), each("-1", "-2", "-02", "-z"))
  list = "x".repeat(length) + ending
  has_inner_list = each(true, false)
  top = tree_of("{list}.csv", ["id", "{list}/0/{if has_inner_list { "b/0" } else { "b" }}"])
  is_home = grant_in(top).children[1].children[0].role is :home(_)
  expect is_home == not (has_inner_list and length == 200 and ending == "-2")
}

test "the package's paths start at the top" {
  expect tree_for("package.csv", "a/0/b/0/c") == "a(0(b(0(c=0))))"
}

test "headings that can't be placed are refused" {
  expect tree_for("package.csv", "a,grants/0/id") == "1: grants belong in grants.csv"
  expect tree_for("grants.csv", "id,0/a") == "1: it has to start with a field's name"
  expect tree_for("grants.csv", "id,a//b") == "1: a name is missing"
  expect tree_for("grants.csv", "id,#,#") == "2: this item already has a # column"
  expect tree_for(each("grants.csv", "package.csv"), each("id,a/#", "id,#/a"))
    == "1: # has to come last, and straight after an item"
  expect tree_for("package.csv", "#") == "0: # has to come last, and straight after an item"
  expect tree_for(each("grants.csv", "a.csv"), each("id;title", "a/0/id", "id:json", ""))
    == "0: the sheet needs an id column, for the grant's id"
}
