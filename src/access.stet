// Who may see what. Queries get their rows from these functions, and don't test the user
// themselves. One that takes a `Staff` is for managers, since nobody else can get one.
part of state

// The hours that were set last, which may not have begun yet.
pub fn State.newest_hours(self, _manager: Staff) -> Hours? {
  @hours.all().reversed().limit(1).values().first()
}
