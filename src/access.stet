// Who may do what. A server belongs to one factory, whose people all see its buyers and orders.
import server/http
import server/verbs

// Each role may do all that the lower ranks may.
pub table Role | rank: Int {
  supervisor   | 0
  merchandiser | 1
  admin        | 2
}

// The rank of an account that ADMIN_NAME makes, which lets it change the other admins. It isn't a
// Role, so that no request can ask for it.
pub const chief_admin_rank = Role.admin.rank + 1

pub fn Role.of_rank(rank: Int) -> Role {
  if rank == chief_admin_rank { return :admin }

  Role.all.first_where(role => role.rank == rank) else panic("every other rank is a Role's")
}

// A handler's first parameter is one of these, and names the lowest role that may call it.
pub type Supervisor = http.SignedIn<Text>
pub type Merchandiser = verbs.HasRole<Text, 1>
pub type Admin = http.Staff<Text>
