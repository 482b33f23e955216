// One walk through the whole collection, which notes the files that might be the ones sought.
import file_details
import file_trees
import io
import system
import unix { Metadata }
import ./collection { Collection, Top }
import ./names
import ./sighting { Sighting }

// What a walk says about a file, without opening it.
pub data Listed { path: Text, device: Int, inode: Int, changed: Moment }

// Each Map has a key for what's sought, and the paths that were found with it.
pub type Survey {
  by_inode: Map<Int, List<Text>> = Map(),
  folders_by_inode: Map<Int, List<Text>> = Map(),
  by_size: Map<Int, List<Listed>> = Map(),
  pub readonly failures: List<io.Error> = [],
}

pub fn Survey.of(collection: Collection, sought: [Sighting]) -> Survey {
  var survey = Survey {}
  for file in sought {
    survey.by_inode[file.stamp.identity.inode] = []
    survey.folders_by_inode[file.folder.inode] = []
    survey.by_size[file.stamp.size] = []
  }

  for top in collection.tops {
    survey.walk(top) catch e { survey.failures.push(e) }
  }

  survey
}

fn Survey.walk(edit self, top: Top) {
  folder = top.open_folder(top.name)
  @note_folder(top.name, file_details.metadata_of(folder))
  file_trees.walk_in(folder, entry => {
    @note(top, entry) catch e { @failures.push(e) }
    :enter
  })
}

fn Survey.note(edit self, top: Top, entry: file_trees.WalkEntry) {
  if entry.event is :failed(reason) and reason is not :missing {
    fail file_trees.error_at(entry, reason)
  }

  if entry.event is not :found(:file | :folder) { return }
  metadata = file_trees.metadata_of(entry) else return
  if metadata.kind is :folder {
    @note_folder(path_of(top, entry), metadata)
  } else {
    if edit @by_inode.get(metadata.inode) is some(paths) { paths.push(path_of(top, entry)) }
    if edit @by_size.get(metadata.size) is some(files) {
      (device, inode, changed) = (metadata.device, metadata.inode, metadata.changed.moment())
      files.push(Listed { path: path_of(top, entry), device, inode, changed })
    }
  }
}

fn Survey.note_folder(edit self, path: Str, metadata: Metadata) {
  if edit @folders_by_inode.get(metadata.inode) is some(paths) { paths.push(path) }
}

fn path_of(top: Top, entry: file_trees.WalkEntry) -> Text {
  names.join(top.name, system.decode_file_name(entry.relative_path))
}

pub fn Survey.files_with_inode(self, inode: Int) -> List<Text> { @by_inode.get(inode) else [] }
pub fn Survey.files_of_size(self, size: Int) -> [Listed] { @by_size.get(size) else [] }

pub fn Survey.folders_with_inode(self, inode: Int) -> List<Text> {
  @folders_by_inode.get(inode) else []
}
