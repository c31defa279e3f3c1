// Whether a symbolic link, which is never followed, may stand for logs outside the tree.
//
// The program may not read outside the tree, and the runtime logs each try. So a link's way is
// traced here a name at a time, and only the names inside the tree are looked up.
import file_details
import io
import system

internal table LinkWarning | message: LogLine {
  leads_out                | "a link leads out of the tree, and isn't followed"
  unknown                  | "a link may lead out of the tree, and isn't followed"
}

// Linux takes a longer chain for a loop.
const max_links = 40

// `name` is a link below `top`, which is open as `folder`.
internal fn warning_for(top: Path, folder: io.Folder, name: Str) -> LinkWarning? {
  claim never uses files except [io.real_path, io.Folder.stat, file_details.link_target_in]
  claim before io.real_path(path) { path == top }

  trace_link(top, folder, name) catch _ {
    // Something on the way can't be read, so the link's own text is all there is to go by.
    text = file_details.link_target_in(folder, name) catch e {
      is_gone = e.reason is :invalid | :missing | :not_folder
      return if is_gone { none } else { :unknown }
    }

    if stays_below_top(name, text) { none } else { :unknown }
  }
}

// A place is the list of names that leads to it from the root.
fn trace_link(top: Path, folder: io.Folder, name: Str) -> LinkWarning? {
  real_top = steps_in(io.real_path(top))
  var place = copy real_top, ahead = steps_in(name).reversed(), link_count = 0, is_guess = false
  while ahead.pop() is some(step) {
    if step == ".." {
      // A name outside may be a link, and then it has another parent.
      if not begins_with(place, real_top) and not begins_with(real_top, place) { is_guess = true }
      _ = place.pop()
      continue
    }

    place.push(step)
    if begins_with(real_top, place) { continue }  // These are known to be folders.
    if not begins_with(place, real_top) {
      match is_other_name_for_top(place, top, real_top) {
        :yes => place = copy real_top
        :maybe => return :unknown
        :no => {}
      }
    } else if link_target(folder, place[real_top.size..].join("/")) is some(target) {
      link_count += 1
      if link_count > max_links { return none }
      if target.starts_with("/") { place.clear() } else { _ = place.pop() }
      ahead.append(steps_in(target).reversed())
    }
  }

  if not begins_with(place, real_top) { :leads_out } else if is_guess { :unknown } else { none }
}

// Returns none if there's no link at `path`. So a broken link is traced as if its folders existed.
fn link_target(folder: io.Folder, path: Str) -> Text? {
  if folder.stat(path)?.kind is not some(:link) { return none }
  system.decode_file_name(file_details.link_target_in(folder, path))
}

type Answer = yes | no | maybe

// If `top` goes through a link, other links may reach the tree in the same way. Where a relative
// `top` starts isn't known, since the working folder is outside the tree.
fn is_other_name_for_top(place: [Text], top: Path, real_top: [Text]) -> Answer {
  given = steps_in(top.display())
  if top.display().starts_with("/") and place == given { return :yes }

  ending = given[(given.find_last_where(step => step == "..") else -1) + 1..]
  is_through_link = real_top.last_items(ending.size) != ending
  if is_through_link and place.last_items(ending.size) == ending { :maybe } else { :no }
}

fn steps_in(path: Str) -> List<Text> {
  path.split('/').filter(step => step != "" and step != ".").map(step => copy step)
}

fn begins_with(place: [Text], start: [Text]) -> Bool { place.first_items(start.size) == start }

fn stays_below_top(name: Str, target: [u8]) -> Bool {
  var depth: Int = name.count("/")
  for step in target.split('/') {
    if step == ".." { depth -= 1 } else if step != "." and step != "" { depth += 1 }
    if depth < 0 { return false }
  }

  not target.starts_with("/")
}

expect stays_below_top("latest.csv", "eu/d.csv") and stays_below_top("us/latest.csv", "../eu/d.csv")
expect not stays_below_top("us", each("/mnt/us", "../us", ".//../us", "eu/../../us"))
