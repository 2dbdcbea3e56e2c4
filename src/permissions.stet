// Who may read or write a file.
import file_details
import io
import unix { FileInfo }

const owner_alone = 0o700
const access_list = "system.posix_acl_access"

data Permissions { mode: Int, user: Int, group: Int }

// Whether `file` may let in someone whom `limit` keeps out.
pub fn are_wider(file: io.File, limit: io.File) -> Bool {
  own = permissions_of(file)
  not own.is_within(permissions_of(limit))
    or (own.mode & ~owner_alone != 0
      and FileInfo.get_attribute(file.handle, access_list)
        != FileInfo.get_attribute(limit.handle, access_list))
}

fn permissions_of(file: io.File) -> Permissions {
  found = file_details.metadata_of(file)
  Permissions { mode: found.mode & 0o666, user: found.user, group: found.group }
}

fn Permissions.group_rights(self) -> Int { (@mode >> 3) & 7 }
fn Permissions.other_rights(self) -> Int { @mode & 7 }

fn Permissions.is_within(self, limit: Permissions) -> Bool {
  // A colleague who made the file got in by the limit's group, or as anyone may.
  if @user != limit.user and limit.mode & ~owner_alone == 0 { return false }
  if @group == limit.group { return @mode & ~limit.mode & ~owner_alone == 0 }

  // Anyone may be in one of the groups, in both or in neither.
  (@group_rights() | @other_rights()) & ~(limit.group_rights() & limit.other_rights()) == 0
}
