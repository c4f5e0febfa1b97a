// People may put a file away in a subfolder, and leave a link under its name. That worked when
// files were reached by path, so such a folder still has to open. An io.Folder follows no links, so
// this follows one for it, and the folder still refuses a target that's outside it or another link.
import file_details
import io
import system

// Returns the path of the file that the name is a link to, or the name itself if it isn't a link.
pub fn follow(folder: io.Folder, name: Str) -> Text {
  claim if succeeds and result != name {
    any io.Folder.stat(_, path) returned found { path == name and found?.kind is some(:link) }
  }

  if folder.stat(name)?.kind is not some(:link) { return name }
  link = system.decode_file_name(file_details.link_target_in(folder, name))
  target = link.trim_prefix("./")
  is_there = folder.exists(target) catch io.Error { reason: :invalid, .. } {
    fail folder.error(name, :denied)
  }

  if not is_there { fail folder.error(name, :missing) }
  target
}
