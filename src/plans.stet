// When and where each of a season's meetings is held.
import calls { Edit }
import time
import server/backend { Now, Staff }
import server/store
import ./access
import ./state { State, is_over_everywhere }
import ./texts { Place }

pub data Plan { date: time.Date? = none, starts: time.TimeOfDay? = none, place: Place = "" }

pub type SavedPlans = store.Table<(Text, Int), state.Plan>

pub fn for_meeting(saved_plans: SavedPlans, season_id: Str, number: Int) -> Plan {
  saved = saved_plans.get((season_id, number)) else return Plan {}
  Plan { date: saved.date, starts: saved.starts, place: saved.place }
}

pub fn revision_of(saved_plans: SavedPlans, season_id: Str, number: Int) -> Int {
  saved_plans.get((season_id, number))?.revision else 0
}

export mutation arrange(
  host: Staff,
  edit db: State,
  now: Now,
  season_id: Text,
  number: Int,
  change: Edit<Plan>,
) -> Plan {
  season = access.season_to_host(db, host, season_id)
  if not season.stage.is_voting_over() {
    fail calls.invalid("Meetings can be arranged once voting has closed.")
  }

  if not (1 <= number <= season.meetings) {
    fail calls.not_found("The season has no such meeting.")
  }

  current = for_meeting(db.plans, season_id, number)
  plan = change.over(current)
  if plan.date is some(date) and plan.date != current.date and is_over_everywhere(date, now) {
    fail calls.invalid("That day has already passed.", field: "date")
  }

  db.plans.put((season_id, number), state.Plan {
    date: plan.date,
    starts: plan.starts,
    place: plan.place,
    revision: revision_of(db.plans, season_id, number) + 1,
  })

  plan
}
