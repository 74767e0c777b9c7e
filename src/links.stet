// Finds the sheets that are links out of their folder. The runtime won't read one in any case, but
// it prints advice for programmers as it refuses, so links are followed here a name at a time.
part of main

const max_links = 40  // After this many, the runtime takes a path for a loop.

type LinkLeadsOut { path: Text }

LinkLeadsOut is Shown {
  fn text(self) -> Text { "{json.quote(@path)} is a link that leads out of the folder" }
}

// Returns whether the way to a file ever leaves its folder. Reading it shows what else is wrong.
fn leads_out(folder: Path, file_name: Str) -> Bool {
  var walked = List<Text>(), ahead: List<Text> = [file_name], links = 0
  while not ahead.is_empty() {
    name = ahead.remove(0)
    if name == ".." {
      _ = walked.pop() else return true
      continue
    }

    walked.push(name)
    path = folder.inside(walked.join("/")) else panic("a link's parts are names")
    match io.stat_no_follow(path)?.kind {
      some(:folder) => {}
      some(:link) if links < max_links => {
        links += 1
        _ = walked.pop()
        target = system.decode_file_name(file_details.link_target(path))
        if target.starts_with("/") {
          walked.clear()
          ahead = (names_below(folder, names_in(target)) else return true) + ahead
        } else {
          ahead = names_in(target) + ahead
        }
      }
      else => return false
    }
  }

  false
}

fn names_in(path: Str) -> List<Text> {
  path.split('/').filter(name => name is not "" | ".").map(name => "{name}")
}

// Returns the rest of an absolute path, if it starts with the folder's, as resolved or as typed.
fn names_below(folder: Path, path: [Text]) -> List<Text>? {
  (real, typed) = (names_in(io.real_path(folder)), names_in(folder.display()))
  if path.strip_prefix(real) is some(rest) { return copy rest }
  if folder.display().starts_with("/") { return copy try path.strip_prefix(typed) }
  if real.ends_with(typed) and io.stat_no_follow(folder)?.kind is some(:folder) { return none }

  // It was named by way of a link, from a working folder that the limits don't let us look up.
  for start in 0..path.size {
    if path[start..].strip_prefix(typed) is some(rest) { return copy rest }
  }

  none
}
