// Finds the sheets that are links out of their folder. The runtime won't read one in any case, but
// it prints advice for programmers as it refuses, so links are followed here a name at a time.
part of main

const max_links = 40  // After this many, the runtime takes a path for a loop.

type LinkLeadsOut { path: Text }

LinkLeadsOut is Shown {
  fn text(self) -> Text { "{json.quote(@path)} is a link that leads out of the folder" }
}

// Returns whether the way to a file ever leaves its folder. Reading it shows what else is wrong.
fn leads_out(folder: Path, file_name: Str) -> Bool {
  var walked = List<Text>(), ahead: List<Text> = [file_name], links = 0
  while not ahead.is_empty() {
    name = ahead.remove(0)
    if name == ".." {
      _ = walked.pop() else return true
      continue
    }

    walked.push(name)
    path = folder.inside(walked.join("/")) else panic("a link's parts are names")
    match io.stat_no_follow(path)?.kind {
      some(:folder) => {}
      some(:link) if links < max_links => {
        links += 1
        _ = walked.pop()
        target = system.decode_file_name(file_details.link_target(path))
        if target.starts_with("/") {
          walked.clear()
          ahead = (names_below(folder, names_in(target)) else return true) + ahead
        } else {
          ahead = names_in(target) + ahead
        }
      }
      else => return false
    }
  }

  false
}

fn names_in(path: Str) -> List<Text> {
  path.split('/').filter(name => name is not "" | ".").map(name => "{name}")
}

// ## Absolute links
// The examples are for a run in /work, where `s` is a folder and `alias` is a link to it.

// Returns the rest of an absolute link's target, or none if it doesn't go through the folder.
fn names_below(folder: Path, target: [Text]) -> List<Text>? {
  (real, typed) = (names_in(io.real_path(folder)), names_in(folder.display()))

  // /work/s/x.csv is inside the folder, however that was typed.
  rest = target.strip_prefix(real) else match spelling_of(folder, real, typed) {
    :absolute => target.strip_prefix(typed)
    :relative => none
    :relative_by_link => guess_rest(target, typed)
  }

  copy try rest
}

// How the folder was typed, which decides whether a link can reach it by a second path.
type Spelling =
  | absolute          // /work/alias, so /work/alias/x.csv is inside too
  | relative          // s, which has no second path, so /other/s/x.csv is outside
  | relative_by_link  // alias, so /work/alias/x.csv is inside too

// `shared/sheets` is taken for `relative` even if `shared` links to /other/shared, since the real
// path ends in the same names. So /work/shared/sheets/x.csv is wrongly said to lead out.
fn spelling_of(folder: Path, real: [Text], typed: [Text]) -> Spelling {
  if folder.display().starts_with("/") { return :absolute }

  is_direct = real.ends_with(typed) and io.stat_no_follow(folder)?.kind is some(:folder)
  if is_direct { :relative } else { :relative_by_link }
}

// The limits don't let us look up the working folder, so this takes it to be whatever comes before
// the first `typed` in the target. That's right for /work/alias/x.csv. It's wrong for
// /other/alias/x.csv, which the runtime then refuses to read, with its advice.
fn guess_rest(target: [Text], typed: [Text]) -> [Text]? {
  from target

  for start in 0..target.size {
    if target[start..].strip_prefix(typed) is some(rest) { return rest }
  }

  none
}
