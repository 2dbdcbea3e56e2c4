// Who can read the files that a change writes.
import file_details
import io
import unix { Metadata }
import server/scenarios { main_host, read_file_bytes, run_command }
import ../main { with_machine }
import ./helpers {
  Files, insert_until, long_rows, make_store, on_machine, pause_at_each_file_operation, put_files,
  with_store,
}

fn metadata(path: Path) -> Metadata? {
  main_host().run_function(() => file_details.metadata(path, false) catch e { panic("{e}") })
}

test "a journal that's made after a store was closed to others is closed too" with scenarios {
  with_store(() => {
    _ = run_command("s load", input: long_rows(1000))
    insert_until(has_journal: false)
    on_machine(() => for name in io.list_names("s") { file_details.chmod("s/{name}", 0o600) })
    for _ in 0..2 { _ = run_command("s insert k") }
    expect metadata("s/journal")?.mode == 0o600
  })
}

data Permissions { mode: Int, user: Int, group: Int }

fn permissions_of(path: Path) -> Permissions? {
  found = try metadata(path)
  Permissions { mode: found.mode, user: found.user, group: found.group }
}

// Whether the store's owner or someone else, in these groups, may read or write the file.
fn Permissions.rights_of(self, user: Int, groups: [Int]) -> Int {
  shift = if user == @user { 6 } else if groups.has(@group) { 3 } else { 0 }
  (@mode >> shift) & 6
}

fn Permissions.is_within(self, limit: Permissions) -> Bool {
  memberships: List<List<Int>> = [[], [0], [7], [0, 7]]
  memberships.all(groups => @rights_of(9, groups) & ~limit.rights_of(9, groups) == 0)
}

fn set_permissions(path: Path, wanted: Permissions) {
  file_details.chown(path, wanted.user, wanted.group)
  file_details.chmod(path, wanted.mode)
}

fn expect_nothing_exposed(pages: Permissions, before: Files) {
  for name in main_host().run_function(() => io.list_names("s") catch e { panic("{e}") }) {
    is_untouched = name == "journal" and read_file_bytes("s/journal") == before.journal
    expect is_untouched or (permissions_of("s/{name}") is some(found) and found.is_within(pages))
  }
}

// What's beside the pages when their permissions are changed. The journal keeps its own.
type Beside = no_journal | journal | unsealed_journal

test "at no moment does a change write to a file that's open to more users than the pages"
    with scenarios {
  (pages, umask) = each(
    (Permissions { mode: 0o600, user: 0, group: 0 }, 0o022),
    (Permissions { mode: 0o660, user: 0, group: 7 }, 0o077),
    (Permissions { mode: 0o640, user: 5, group: 7 }, 0),
    (Permissions { mode: 0o604, user: 0, group: 0 }, 0),
  )

  beside = each(Beside.all)
  (command, input) = each(("s insert k", ""), ("s load", long_rows(70)))
  with_machine(() => {
    var files = make_store("s", has_journal: beside is not :no_journal)
    if beside is :unsealed_journal and edit files.journal is some(bytes) { bytes[8..28].fill(0) }
    main_host().edit_disk(disk => disk.default_umask = umask)

    unpaused = pause_at_each_file_operation(
      command,
      input,
      set_up: () => {
        on_machine(() => io.remove_tree("s"))
        put_files("s", files)
        on_machine(() => {
          set_permissions("s/pages", pages)
          if files.journal is not none {
            set_permissions("s/journal", Permissions { mode: 0o640, user: 0, group: 0 })
          }
        })
      },
      meanwhile: () => expect_nothing_exposed(pages, files),
      afterward: result => { expect result.exit_code == 0 },
    )

    expect unpaused.exit_code == 0 and permissions_of("s/pages") == pages
    expect permissions_of("s/journal") == pages
  })
}
