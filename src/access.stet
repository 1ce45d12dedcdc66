// Who may see and do what. Queries and mutations get their rows from these functions, and don't
// test the user themselves.
import calls
import server/backend { Staff, User }
import ./roles
import ./state { State }
import ./variety { Variety }

pub fn is_grower(user: User) -> Bool { roles.with_rank(user.role) is :grower }

// Everyone who has signed in may see every variety. They come in the order of their names.
pub fn varieties(db: State, _user: User) -> List<(Text, Variety)> {
  db.varieties.all_by(it => it.name).map(row => (row.key(), row.value()))
}

pub fn variety(db: State, _user: User, id: Str) -> Variety {
  db.varieties.get(id) else fail calls.not_found("That variety isn't listed.")
}

// A variety to change. Only a grower's call has a `Staff`.
pub fn tended_variety(db: State, grower: Staff, id: Str) -> Variety {
  variety(db, User.of_staff(grower), id)
}
