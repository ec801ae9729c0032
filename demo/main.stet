// A reviewer has time for six more files of a large change. By size alone, five of them would come
// from src/ui.

import spread { Tree }

data Change { file: Text, lines: Int, is_reviewed: Bool = false }

const changes: List<Change> = [
  Change { file: "src/ui/table.stet", lines: 410, is_reviewed: true },
  Change { file: "src/ui/form.stet", lines: 380 },
  Change { file: "src/ui/menu.stet", lines: 290 },
  Change { file: "src/ui/dialog.stet", lines: 240 },
  Change { file: "src/ui/button.stet", lines: 150 },
  Change { file: "src/ui/icon.stet", lines: 120 },
  Change { file: "src/auth/session.stet", lines: 90 },
  Change { file: "docs/forms.md", lines: 60 },
  Change { file: "docs/menus.md", lines: 45 },
  Change { file: "src/auth/password.stet", lines: 12 },
  Change { file: "package.stet", lines: 1 },
]

fn main() {
  var tree = Tree<Text>.new()
  for change in changes {
    parts = change.file.split('/').list()
    folder = parts[..parts.size - 1]

    // Lower ranks come first, so this puts a folder's largest change first.
    tree.add(folder, change.file, rank: -change.lines, is_seen: change.is_reviewed)
  }

  tree.set_weight(["src"], 3)  // Code gets three picks for each one that the docs get.

  var picker = tree.picker()
  for file in picker.next_batch(6) { Console.print(file) }

  if picker.next_explained() is some((file, why)) {
    Console.print("\nIf there's time for one more: {file}\n{why}")
  }
}
