// Lets the admin fill an empty register with an invented town.
import server/backend { After, Password, Staff, Tx, User }
import server/members { PasswordHash }
import /share/sample_people { SamplePerson }
import ./calendar
import ./model/entry { Author }
import ./roles { Role }
import ./sample/job { Cast }
import ./sample/town
import ./state { database, State }

export query is_offered(user: User, db: State) -> Bool { db.is_offering_samples(user) }

// The admin chooses the sample accounts' password, since anyone could look up a fixed one.
export mutation load(staff: Staff, password: Password) -> After<SampleTown, ()> {
  state.check_is_admin(User.of_staff(staff))
  After(SampleTown { password: backend.hash_password(password, database) })
}

data SampleTown { password: PasswordHash }

SampleTown is backend.Change {
  fn save(self, staff: Staff, edit db: State, edit tx: Tx) {
    db.check_takes_samples(tx)
    cast = Cast {
      technician: @add_person(staff, edit db, edit tx, :teresa, :technician),
      reviewer: @add_person(staff, edit db, edit tx, :raymond, :reviewer),
      inspector: @add_person(staff, edit db, edit tx, :imani, :inspector),
      contractor: @add_person(staff, edit db, edit tx, :carl, :contractor),
    }

    marisol = @add_person(staff, edit db, edit tx, :marisol, :contractor)
    db.add_samples(tx, town.samples(cast, marisol, calendar.day_of(tx.now)))
  }
}

fn SampleTown.add_person(
  self,
  staff: Staff,
  edit db: State,
  edit tx: Tx,
  person: SamplePerson,
  role: Role,
) -> Author {
  id = members.add_account(edit tx, person.email, @password, database).id
  members.confirm_address(edit tx, id, person.email, members.as_staff(staff), database)
  members.set_role(edit tx, id, role.rank(), members.as_staff(staff), database)
  db.names.put(id, person.full_name)
  Author { id, name: person.full_name, role }
}
