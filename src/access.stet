// Who may see and do what. The register's tables are private to this module, so queries and
// mutations get their rows from these functions, and don't test the user themselves.
part of state

fn role_of(user: User) -> Role { roles.with_rank(user.role) }

// ## Reading

// Every permit that the user may see, with its number, in the order of those.
pub fn State.permits_for(self, user: User) -> List<(Text, Permit)> {
  if role_of(user) is :contractor {
    @permits.all_with_key(it => it.contractor, user.id).to_list()
  } else {
    @permits.all().to_list()
  }
}

// ## Changing

// Adds a permit, and returns its number. Those count from 1 in each year, as in BP-2027-0001.
pub fn State.issue(edit self, tx: Tx, year: Int, take issued: Permit) -> Text {
  if roles.with_rank(tx.role) is not :technician {
    fail calls.forbidden("Only a permit technician can do that.")
  }

  prefix = "BP-{year}-"
  number = "{prefix}{(@permits.count_prefix(prefix) + 1).zero_pad(4)}"
  @permits.insert(number, issued)
  number
}

// ## Accounts

// The roles of the people whom `manager` may invite or disable.
pub fn roles_managed_by(manager: User) -> List<Role> {
  match role_of(manager) {
    :admin => Role.all
    :technician => [:contractor]
    else => []
  }
}

pub fn check_manages(manager: User, role: Role) {
  if not roles_managed_by(manager).has(role) {
    fail calls.forbidden("Only an admin can do that for a member of staff.")
  }
}

pub fn is_admin(user: User) -> Bool { role_of(user) is :admin }

pub fn check_is_admin(user: User) {
  if not is_admin(user) { fail calls.forbidden("Only an admin can do that.") }
}
