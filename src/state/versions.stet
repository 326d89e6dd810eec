// A worksheet's version, and the edits that raise it.
part of state

// Two saved States that give an employer the same Version give it the same worksheet. The rules in
// rules.stet see to that, as freshness.stet proves.
pub data Version { employer: Int, plan: Int }
pub Version is Json

pub fn State.version_of(self, employer_id: Str) -> Version? {
  employer = try @employers.get(employer_id)
  plan = @plans.get(employer.plan_id) else panic("an employer's plan exists")
  Version { employer: employer.version, plan: plan.version }
}

// Call this in each change to an employer's payroll, its claims or their carriers.
pub fn State.mark_changed(edit self, employer_id: Str) {
  is_found = @employers.update(employer_id, employer => { employer.version += 1 })
  if not is_found { panic("a row's employer exists") }
}

// The employers that have a claim with this carrier. It asks about each employer, since a large
// carrier has more claims than one change has time to walk.
fn State.employers_with(self, carrier_id: Str) -> List<Text> {
  claim every id in result { @employers.row(id) is not none }
  claim every key: (Text, Text) {
    if @claims.row(key)?.carrier_id == carrier_id and @employers.row(key.0) is not none {
      result.has(key.0)
    }
  }

  ids = @employers.all().keys()
  prove every id: Text {
    if @employers.row(id) is not none { ids.has(id) }
  }

  ids.into_filtered(id => @has_claim_with(id, carrier_id))
}

fn State.has_claim_with(self, employer_id: Str, carrier_id: Str) -> Bool {
  claim every claim_id: Text {
    if @claims.row((employer_id, claim_id))?.carrier_id == carrier_id { result }
  }

  @claims.count_by(it => it.carrier_and_employer, (carrier_id, employer_id)) > 0
}

// A worksheet shows the name of each claim's carrier, so this changes its employers' worksheets.
pub fn State.save_carrier(edit self, id: Str, carrier: Carrier) {
  employer_ids = @employers_with(id)
  @carriers.put(id, carrier)
  spec before = @employers
  for done, employer_id in employer_ids {
    invariant every other: Text {
      match (before.row(other), @employers.row(other)) {
        (some(was), some(now)) => was.version <= now.version
          and now == Employer { ..was, version: now.version }
        (was, now) => was == now
      }
    }

    invariant every i in 0..done {
      before.row(employer_ids[i]) is some(was)
        and @employers.row(employer_ids[i]) is some(now)
        and was.version < now.version
    }

    @mark_changed(employer_id)
  }
}
