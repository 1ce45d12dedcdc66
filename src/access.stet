// Who may see and do what. Queries and mutations get their rows from these functions, and don't
// test the user themselves.
import server/backend { User }
import ./roles
import ./state { State, Variety }

pub fn is_grower(user: User) -> Bool { roles.with_rank(user.role) is :grower }

// Everyone who has signed in may see every variety. They come in the order of their names.
pub fn varieties(db: State, _user: User) -> List<(Text, Variety)> {
  db.varieties.all_by(it => it.name).map(row => (row.key(), row.value()))
}
