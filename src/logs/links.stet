// Whether a symbolic link, which is never followed, may stand for logs outside the tree.
import file_details
import io

internal table LinkWarning | message: LogLine {
  leads_out                | "a link leads out of the tree, and isn't followed"
  unknown                  | "a link may lead out of the tree, and isn't followed"
}

// `name` is a link below `top`, which is open as `folder`.
internal fn warning_for(
  top: Path,
  folder: io.Folder,
  name: Str,
  has_log_name: Bool,
) -> LinkWarning? {
  // This is why the program may read outside the tree, so it mustn't open anything there.
  claim never uses files except [io.stat, io.is_within, file_details.link_target_in]

  link = (top.inside(name) else panic("a listing gave this name")).any_links()
  {
    target = try io.stat(link)
    may_hold_logs = target.kind is :folder or target.kind is :file and has_log_name
    if may_hold_logs and not io.is_within(link, top) { :leads_out } else { none }
  } catch e {
    if e.reason is :invalid | :missing | :not_folder { return none }  // It's broken, or a loop.

    // Something on the way can't be read, so the link's own text is all there is to go by.
    text = file_details.link_target_in(folder, name) catch _ { return :unknown }
    if stays_below_top(name, text) { none } else { :unknown }
  }
}

fn stays_below_top(name: Str, target: [u8]) -> Bool {
  var depth: Int = name.count("/")
  for step in target.split('/') {
    if step == ".." { depth -= 1 } else if step != "." and step != "" { depth += 1 }
    if depth < 0 { return false }
  }

  not target.starts_with("/")
}

expect stays_below_top("latest.csv", "eu/d.csv") and stays_below_top("us/latest.csv", "../eu/d.csv")
expect not stays_below_top("us", each("/mnt/us", "../us", ".//../us", "eu/../../us"))
