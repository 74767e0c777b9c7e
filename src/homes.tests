import ./heading

fn path_of(title: Str) -> List<Step> { path_to_grant + heading.parse(title).path }

fn items_of(sheet_name: Str, titles: Str) -> SheetItems {
  paths = titles.split(',').map(title => path_of(title))
  SheetItems(sheet_name, paths.map(path => path[..]))
}

fn homes_in(items: SheetItems) -> Homes {
  var found = Homes()
  found.add(items)
  found
}

test "a sheet is a home of the list that it's named after, and of those inside it" {
  items = items_of("a.csv", "id,a/1/x/b/0/id,c/0/id")
  found = homes_in(items)
  expect found.role(items, path_to_grant) == :names
  expect found.role(items, path_of("a/1")) == :home(0)
  expect found.role(items, path_of("a/1/x/b/0")) == :home(3)
  expect found.role(items, path_of("c/0")) == :creates
  expect items.count_parents() == 1
}

test "a sheet only names the items whose home is another sheet, even in a :json cell" {
  changes = items_of("changes.csv", "id,a/2/id,x:json")
  found = homes_in(items_of("grants.csv", "id,a/0/id,x/b/1"))
  expect found.role(changes, path_of("a/2")) == :names
  expect found.named_inside(changes, path_of("x")) == [[:field("b"), :index(0)]]
  expect Homes().role(changes, path_of("a/2")) == :creates
}
