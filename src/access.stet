// Who may see what. Queries get their rows from these functions, and don't test the user
// themselves. One that takes a `Staff` is for managers, since nobody else can get one.
part of state

// The hours that were set last, which may not have begun yet.
pub fn State.newest_hours(self, _manager: Staff) -> Hours? {
  @hours.all().reversed().limit(1).values().first()
}

pub type Filer = nobody | me | someone_else

// Anyone may know whether a shift has its report, since they'd find out by trying to file one.
pub fn State.filer(self, user: User, shift: Int) -> Filer {
  filed = @reports.get(shift) else return :nobody
  if filed.cashier_id == user.id { :me } else { :someone_else }
}

pub fn State.own_report(self, user_id: Str, shift: Int) -> Report {
  if @reports.get(shift) is some(filed) and filed.cashier_id == user_id { return filed }
  fail calls.not_found("That isn't one of your shifts.")
}
