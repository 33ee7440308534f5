// Who may see and do what. Queries and mutations ask these functions, and don't test the user
// themselves.
import calls
import ./roles
import ./roles { Role }

pub type Duty = keep_rosters | keep_schedule | decide_cases | appoint

// An admin says who has a conflict of interest, and so decides no cases.
table has_duty(role: Role, duty: Duty) -> Bool {
  :commissioner | :keep_rosters or :keep_schedule or :decide_cases => true
  :admin        | :keep_rosters or :appoint => true
  _             | _                         => false
}

table Duty.refusal(self) -> Str {
  :keep_rosters  => "Only a commissioner or an admin can change the clubs and their rosters."
  :keep_schedule => "Only a commissioner can change the schedule."
  :decide_cases  => "Only a commissioner can decide a case."
  :appoint       => "Only an admin can appoint people."
}

// The page asks for these, so that it offers only what the server would allow.
pub fn duties(rank: Int) -> List<Duty> {
  Duty.all.filter(duty => has_duty(roles.with_rank(rank), duty))
}

pub fn permit(rank: Int, duty: Duty) {
  if not has_duty(roles.with_rank(rank), duty) { fail calls.forbidden(duty.refusal()) }
}
